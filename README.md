# The Giant's Bottled Fleet
A giant collects ships in bottles, and has hired you to build them. You design a hull, masts and sails, feed them folded through the neck, climb in to fasten them, and tie threads. Every half minute the giant tugs, and you watch what rises and what snags. A finished ship goes on his shelf with its builders' names.

The game is a TCP server. You play it alone or in a crew, from any plain line-by-line client.

```
                _________________________________________________
               /                                                 \
              /                        ||                         |
             /                       (:||:::::)                   |
            /                      (:::||:::::::::)               |
     ______/                     (:::::||:::::::::)               |
  [%%                          (:::::::||:::::::::::)             |
  [%%                        (:::::::::||:::::::::::)             |
  [%%                      (:::::::::::||:::::::::::::)           |
  [%%                    (:::::::::::::||:::::::::::::)           |
     """"""\                           ||                         |
            \                          @@                         |
             \                         ||                         |
              \    ------\#====[]====[]====[]====[]======#/       |
               \           \############################/         |
                \~~~~~~~~~~~~~~~~~~~~~~~~~~~~~~~~~~~~~~~~~~~~~~~~/
===============================================================================
    | No. 1: "Minnow"
    | Built by ann
```

## Starting it
Build the server and start it. It saves the yard in the folder `data`.

    stet build
    tmp/main --listen 127.0.0.1:4000 --data data

Then connect from another window, which should be at least 80 columns wide.

    nc 127.0.0.1 4000

## Your first ship
Type the lines on the left, one at a time, to build a raft with a hull `k`, a mast `m` and a sail `s`. Many of the replies go on with a picture. Don't choose a password that you use elsewhere, since the connection isn't encrypted.

    You type                  The reply begins
    signup ann tar-and-twine  Welcome to the yard, ann.
    begin flask Raft          Bottle 1: "Raft", in ann's flask (neck of 4 rows)
    hold                      ann holds the giant back.
    hull k ######             ann makes k: hull section.
    mast m 4                  ann makes m: mast of 4, folds right.
    sail s left 1 2           ann makes s: sail 2 by 2, opens left.
    feed k                    ann feeds k through the neck.
    feed m                    ann feeds m through the neck.
    feed s                    ann feeds s through the neck.
    in                        ann crawls in through the neck.
    fasten k 12 0             ann fastens k at 12 0.
    fasten m 14 1             ann fastens m at 14 1.
    fasten s on m             ann fastens s on m.
    tie s                     ann runs a thread from s out through the neck, with slack 0.
    out                       ann crawls out.

The giant shelves a ship as soon as he can, so `hold` keeps him away while you work. Type `try` to see what his tug would do. The reply ends with these lines, which say that the sail goes up and only your hold is in the way:

      s: slack 0, taut at 0, up by 5
    The giant wouldn't shelve this ship yet.
      Held by: ann

Now type `release`. Within half a minute he comes, and you watch the raft go up. Then you're told:

    "LOVELY," breathes the giant, and pushes the cork home.
    * The giant shelves "Raft", by ann. Type: look 1

News begins with `*`, and a refusal with `!`. Type `help example` to build the cutter in the picture, and `help` for the whole handbook.

On a larger ship, the puzzle is in the slack. The giant draws all the threads in one fist, so masts that lie over each other have to rise in the right order before his arm runs out. A trial such as `try s 3` shows his tug with other slacks, and `keep` ties the ones that you last tried.

## Limits
- A password can't be changed or reset.
- The yard and the shelf are held in memory as well as on disk, at about 8 to 15 KB for each shelved ship. So an address may try to begin 100 bottles at once, and then one more every 36 seconds. That slows the shelf's growth, but doesn't cap it.

## What's proved
`stet prove` shows that these rules hold for every input. The proofs trust the library's store, and don't rule out a panic, which saves nothing.

- No part is ever in the glass or in another part, and the fastened parts make one connected ship.
- No thread stretches. A part only moves when a thread is taut on it, on its mast or on one of that mast's sails.
- When the giant comes to a bottle, he shelves its ship if and only if it isn't held, nothing snags, nobody is inside, it has a sail, and every part is fastened, all the way up and past the mouth.
- A ship on the shelf is never changed or removed. Its plaque has just the names that are recorded for its parts, joints and threads.
- Only its crew's commands can change a bottle, and only its owner can choose the crew or abandon it.
- A held bottle is never tugged or shelved, and only the owner can lift someone else's hold.
- A trial changes nothing in the yard. A full one agrees with the giant on whether he'd shelve the ship, given the same slacks, workers and holds.
- `keep` sets all of its trial's slacks or none. If it changes no slack, it changes nobody's credit.
- A command that changes the yard is only confirmed once the store has reported it saved.
- No stored password is ever changed, or has any effect on the reply and the news that are worked out for a command in the yard.
- Talk is laid out in lines of at most 80 bytes that each name the speaker.

`stet prove --list-claims` lists every claim in full. One more rule is checked at every step as the server runs: a part moves by a cell at most, so it can't jump through anything.

## What's only tested
`stet test --scripts` tests the rest, which includes these things.

- The proofs take the geometry as it's given. Tests check the bottles' shapes and the cells that a moving part fills, and compare each knot's place and each thread's length with trigonometry.
- A part is fed whenever there's a straight way in, and carried or withdrawn whenever there's any clear way. Both are compared with a plain search.
- A good rig rises, and the giant comes when he should. The snag and the `up by` that a pull tells are compared with pulls of every length.
- Credit lasts just as long as the work does. That's compared with a ledger of a random crew's jobs.
- A typed line becomes the right command, and its changes are put back in the yard. Replies, pictures, news and talk are worded and sent as they should be.
- Only its own password opens an account, and a typed password is never shown, logged or saved.
- Confirmed work survives crashes and disk faults, players can act at the same time, and a crowd's trials don't hold up other commands.
- The limits on ships, crews, rates and silence are kept.

NOTES.md has the game's finer rules, and AGENTS.md is a map of the code.
