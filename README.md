# The Giant's Bottled Fleet
A giant collects ships in bottles, and has hired you to build them. This is a TCP server for plain line-by-line clients. Alone or in a crew, you design hull sections, hinged masts and sails, feed them folded through the neck, climb in to fasten them, and rig threads. The giant tugs every half minute, and you watch what rises and what snags. A finished ship goes on his shelf.

```
                _________________________________________________
               /                                                 \
              /                        ||                         |
             /                       (:||:::::)                   |
            /                      (:::||:::::::::)               |
     ______/                     (:::::||:::::::::)               |
  [%%                          (:::::::||:::::::::::)             |
  [%%                        (:::::::::||:::::::::::)             |
  [%%                      (:::::::::::||:::::::::::::)           |
  [%%                    (:::::::::::::||:::::::::::::)           |
     """"""\                           ||                         |
            \                          @@                         |
             \                         ||                         |
              \    ------\#====[]====[]====[]====[]======#/       |
               \           \############################/         |
                \~~~~~~~~~~~~~~~~~~~~~~~~~~~~~~~~~~~~~~~~~~~~~~~~/
===============================================================================
    | No. 1: "Minnow"
    | Built by ann
```

## Running it
    stet build
    tmp/main --listen 127.0.0.1:4000 --data data

Connect with any line client, such as `nc 127.0.0.1 4000`, in a window that's 80 columns wide. Then type:

    signup ann tar-and-twine
    help example

That lists the commands for the ship above, and `help` has the rest. A refusal begins with `!`, and news with `*`.

Long talk comes in lines of at most 80 bytes that each name the speaker, so that it can't wrap into something that looks like the server's words. That has a limit: talk can still wrap in a narrower window, and so can a line with a ship's name in it.

The connection isn't encrypted, since players have to be able to use a plain client, so passwords cross it in the clear. A password can't be changed or reset. Sign-up refuses one that isn't UTF-8, but an older account with such a password stays weak: where it has a byte that isn't UTF-8, any other such byte will do.

The giant draws all the threads in one fist, so the puzzle is in their slack: masts that lie over each other have to rise in the right order, before his arm runs out. `try` shows at once what his tug would do, with any slacks that you like, and `keep` ties the ones that you last tried. He shelves a ship as soon as he can, so type `hold` while there's more to add, and `release` when you're ready.

## Memory and limits
The yard and the shelf are held in memory, as well as saved on disk. A small ship on the shelf takes about 8 KB with its film, and one of 40 parts about 15 KB. So an address may only try to begin 100 bottles an hour, over all of its accounts and connections: 100 at once, and then one more every 36 seconds. That slows the shelf's growth, but doesn't cap it.

A trial of a 40-part ship with 22 masts takes about 25 ms. Trials take turns on the machine's other cores, so no other kind of command waits for them.

## What's proved
A job is one command's work on a bottle, such as `feed`, `tie`, `in` or `hold`. What's proved of a job is what it does to that bottle. That a typed line becomes the right job, and that the changed bottle is put back in the yard, are only tested. The proofs don't rule out a panic, which saves nothing, and they trust the library's store.

**Parts**
- No part is ever in the glass, shares a cell with another part or crosses one between cells.
- Between tugs, every part that was fed is wholly past the mouth, in the folded shape of its design. A move takes it where it was sent, and moves nothing else.
- Between tugs, a fastened part is in the bottle, and lies edge to edge with what holds it: a sail with a mast, and anything else with a hull section. It stays there until it's unfastened.
- The fastened parts make one ship: each is connected, through whatever holds it, to the same hull section in the putty.

**Threads**
- No thread stretches. At every step of a raising, its route from its knot to the ring in the neck, plus what the giant has drawn out, is no more than its length as it was tied. He only lets go of it once its part is up.
- A part only moves in a step in which a thread has no slack at all. That thread is on the part itself, on its mast, or on one of that mast's sails.
- A part only takes a step if the giant can draw a thread through all of that step, without running out of arm or stretching a thread that the step pulls back in. He never draws beyond his reach.
- A mast that rises takes its sails with it, and their knots are measured at its new angle.
- The ring is in the neck of every bottle, with a clear run to the mouth.

Where a knot is at a given angle, and how long its route is, are only tested. A route is measured in straight lines, even through parts and glass.

**Finishing**
- When the giant comes to a bottle, he shelves its ship if and only if it isn't held, nothing snags, nobody is inside, it has a sail, and every part is fastened, all the way up and wholly past the mouth. Otherwise he leaves the ship as it was.
- No change to the yard shelves a ship that has an unconnected part or a worker inside, or takes a bottle away with a worker in it.
- A worker who climbs in counts as inside, and only `out`, `fetch` or `dismiss` can end that. That those do end it is only tested.
- No change alters or removes a ship on the shelf. Its plaque has just the names that are recorded for its parts, joints and threads, each once and in order.
- Whoever makes, feeds, moves, fastens or ties a part, or changes a slack by `keep`, is a builder once that job is done, though later work can take that credit away. While a thread's slack stays the same, only `tie` can give it another rigger. A part's feeder and carrier are whoever fed it and last moved it. Withdrawing it forgets both, and no other job changes either, nor does one that's refused.
- A bottle's film, which `replay` shows, changes only when the giant tugs that bottle or its owner abandons it, and so only while it's unfinished. That a shelved ship's number isn't given to a new bottle is only tested.

**Trials**
- A trial, by `try`, changes nothing in the yard.
- A trial raises the ship as if its player had kept the slacks that they named, with nothing else changed.
- A full trial, which doesn't stop short, agrees with the giant on whether he'd shelve the ship, given those slacks and the same workers and holds.
- `keep` gives each thread that its trial named that slack, at that trial's bottle. A thread whose slack changes counts as tied by the player, and any other is left just as it is. It changes no knot, eye, part, worker or hold, and no other bottle. If it's refused, it changes nothing.
- A `keep` that changes no slack changes nobody's credit.
- If nothing else has changed, a player's plain `try` after their `keep` replies just as their full trial of those slacks did.

When `try` and `keep` are accepted, the words of their replies, which trial a connection remembers and when `keep` brings the giant are only tested.

**Holds**
- No change to the yard tugs or shelves a held bottle.
- A hold lasts from when its holder puts it on until it's released or they're dismissed. Every holder is in the crew, and only the owner can lift someone else's hold.

**Players**
- No command changes a bottle unless its player is in the crew, and only the owner can choose the crew or abandon it. Every command that changes the yard runs under the name that its player signed in with. Checking their password is only tested.
- Only a command, a sign-up or the giant changes the yard. A sign-up touches no bottle, and is refused if the name is taken.
- No change to the yard alters anyone's stored password, or removes an account.
- The only command that brings a bottle into the yard is `begin`, and it brings one at most. How often an address may use it is only tested.
- A command that changes the yard is confirmed only once the store has reported it saved.
- Talk is laid out in lines that each begin with the speaker's name, and fit in 80 bytes with the `* ` of news. Where it's broken, that no word is lost, and that just those lines are sent, together, are only tested.
- Nobody's stored password has any effect on a command's reply, its news or the bottle that it leaves. That doesn't cover signing up or in, the code that sends replies, or timing.

## What's checked as it runs
- A part enters and leaves in the open air, and moves at most one cell at a time, so it can't jump through anything. It's proved that each change to a layout keeps to this, but only because a step that didn't would panic.
- The rules of the shelf, passwords, films and holds are checked again at every change, and a ship's rules when it's loaded.

## What's only tested
- The geometry: each bottle's shape, and which cells a swinging mast or an opening sail fills.
- Where a knot is, and how much thread it needs. Both are compared with trigonometry at every step of random raisings, in every bottle, with knots at any height and sails of any shape.
- That a part is fed whenever there's a straight way in, and carried or withdrawn whenever there's any clear way. Both are compared with a plain search.
- That a trial's `up by` is the least pull that raises its part. It's compared with pulls of every length.
- That a trial or a tug tells the snag that a longer pull would meet, just if that step began within it. Pulls of every length, and the giant's with more slack, are compared with one that has arm to spare.
- That a crowd's trials don't hold up other players' commands.
- That a good rig does rise, that the giant comes when he should, and that a crew's jobs are accepted.
- That credit for designing, fastening and tying lasts just as long as the work does. The builders are compared with a ledger of a random crew's jobs.
- Signing in, that no other password opens an account, and that a typed password isn't shown, logged or saved.
- That confirmed work survives crashes and disk faults, and that players can act at the same time.
- That a client that closes its sending side still gets its replies. They're compared with those of a client that stays.
- The commands, pictures and news, and the limits on ships, crews and rates.
