# The Giant's Bottled Fleet
A giant collects ships in bottles, and has hired you to build them. This is a TCP server for plain line-by-line clients. Alone or in a crew, you design hull sections, hinged masts and sails, feed them folded through the neck, climb in to fasten them, and rig threads. The giant tugs every half minute, and you watch what rises and what snags. A finished ship goes on his shelf.

```
                _________________________________________________
               /                                                 \
              /                        ||                         |
             /                       (:||:::::)                   |
            /                      (:::||:::::::::)               |
     ______/                     (:::::||:::::::::)               |
  [%%                          (:::::::||:::::::::::)             |
  [%%                        (:::::::::||:::::::::::)             |
  [%%                      (:::::::::::||:::::::::::::)           |
  [%%                    (:::::::::::::||:::::::::::::)           |
     """"""\                           ||                         |
            \                          @@                         |
             \                         ||                         |
              \    ------\#====[]====[]====[]====[]======#/       |
               \           \############################/         |
                \~~~~~~~~~~~~~~~~~~~~~~~~~~~~~~~~~~~~~~~~~~~~~~~~/
===============================================================================
    | No. 1: "Minnow"
    | Built by ann
```

## Running it
    stet build
    tmp/main --listen 127.0.0.1:4000 --data data

Connect with any line client, such as `nc 127.0.0.1 4000`, in a window that's 80 columns wide. Then type:

    signup ann tar-and-twine
    help example

That lists the commands for the ship above, and `help` has the rest. A refusal begins with `!`, and news with `*`. The connection isn't encrypted, so passwords cross it in the clear.

The giant draws all the threads in one fist, so the puzzle is in their slack: masts that lie over each other have to rise in the right order, before his arm runs out.

## What's proved
- No part is ever in the glass, shares a cell with another part or crosses one between cells.
- What a thread needs inside the bottle, plus what the giant has drawn out, is never more than its length, and neither hauling it nor moving its knot changes that length.
- Taking up slack moves nothing, and a thread only pulls when its slack is exactly zero.
- A ship is shelved only if nothing snagged, nobody is inside and every part has a joint. Each joint leads to a part nearer the first hull section, and there's only one of those.
- A job on a ship is refused, and changes nothing, unless its worker is in the crew.

## What's checked as it runs
- A part enters and leaves in the open air, and moves at most one cell at a time, so it can't jump through anything.
- No change to the saved yard alters or removes a ship on the shelf.

## What's only tested
- The geometry: the slope of a bottle's shoulders, which cells a swinging part fills, and that joined parts touch.
- How much thread a route needs, and that a pull moves only the mast and sails that its thread is on. Both are compared with trigonometry at every step of random raisings.
- That a good ship does get finished, with the right builders' names.
- Signing in, and that only its owner can abandon a ship or choose its crew.
- That confirmed work survives crashes and disk faults, and that players can act at the same time.
- The commands, pictures and news.
