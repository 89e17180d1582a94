# Notes

## Rules that must always hold
1. No part passes through glass or another part, on the way in or while it swings upright.
2. A thread never stretches, and a slack thread pulls nothing.
3. A ship is finished only when every part is connected to the hull and all the workers are out.
4. A finished ship stays on the shelf for good. Its plaque names exactly its builders, and never changes.
5. A bottle's film changes only when the giant tugs that bottle, or its owner abandons it. So a shelved ship's film is kept for good.
6. Nobody but its crew can change a ship.
7. A held bottle is never tugged or shelved.
8. A trial changes nothing in the yard. A full one says that the giant would shelve the ship exactly when he would, with those slacks tied and nothing else changed. Any trial tells the full one's snag if its step began within SPANS, and never tells another.
9. `keep` sets every slack that the trial named, or none, and changes no knot, eye or part. If it changes no slack, it changes nobody's credit. If nothing else has changed, a plain `try` then replies as a full trial of those slacks did.
10. Work that the server has confirmed isn't lost in a crash.
11. Nothing that the server shows a player gives away a password, and no command changes a stored one.
12. An address can't begin bottles faster by using more accounts or connections.
13. No line of a player's talk is over 80 bytes, or lacks their name.

## Other rules that a player would notice
The game's `help` pages give the rules of designing, fastening, rigging, trying, keeping and holding. These go beyond them.

### Parts and threads
- A ship has at most 40 parts. A hull section is at most 24 by 6, a mast 16 long on a post of 4, and a sail 10 by 16. A mast on a post of 4, or a hull section of 5 or 6 rows, can be made but fits no neck.
- A part is fed by the highest row in which all of it gets past the mouth by sliding straight in, and is refused if there's none. It's carried or withdrawn by any clear way, even one that goes out of the mouth and back in by another row, and is never turned.
- Nothing falls. A loose part hangs where it's left, and is in the way there.
- A part has one thread, and a thread has one eye at most. A sail's knot is at the outer end of the lowest of its widest rows.
- Workers and threads foul neither parts nor glass. A thread's route is measured in straight lines, even through those.

### The giant
- He passes over a bottle that has no threads, or that's held, even if he was already due. After a tug he also passes over it until its ship changes, its last worker comes out or its last hold goes. A `keep` or a `move` that leaves the ship the same isn't a change.
- A part moves by a whole notch or cell, and only if he could draw its thread through all of that step. The spans in a caption are those drawn as the step began.
- A tug or a trial that's too short to finish one step still tells a snag in another that began within it. The snag, the threads that went taut and the spans at which everything stops are then a longer pull's. The parts are shown as they stood before the unfinished step, so `XX` can be ahead of them.
- After a tug that doesn't finish the ship, everything folds the way it rose. A part that's still on the bench keeps a ship unfinished, and so does a sail that swings out of the mouth.
- Workers inside a bottle only hear how its raising ended. Those outside see it played, and typing skips the pauses.

### Trials and `keep`
- A trial is told only to its player. It leaves no film, isn't counted as a tug, and neither brings the giant nor delays him. One that its SPANS stops has the caption "everything stops".
- `keep` takes the last trial that was accepted on that connection, whatever its SPANS or verdict, and can take it again. So there's nothing to keep after a plain `try`. Its reply and news list every thread that the trial named, changed or not.
- Both first refuse a line that's wrong. A trial then refuses a player who isn't at an unfinished bottle, a ship without threads, and the first named part without one, even if there's no such part. `keep` refuses a player with no trial of slacks at the bottle that they're at, a bottle that has been shelved or abandoned since, the first named part without a thread, and last a player outside the crew.

### Crews and credit
- A crew has at most 20 people. An owner has at most 3 unfinished bottles, and can begin no more once 1,000 of theirs are shelved.
- An invitation to a player who's away is never told to them, though they're in the crew.
- A worker is inside until they climb out, or are fetched or dismissed, even if their line drops. Until then the bottle can't be abandoned. `look` can't tell a worker called `nobody` from an empty bottle.
- A hold lasts until its holder is dismissed, or they or the owner release it while at that bottle. It only keeps the giant away, and doesn't stop work or `abandon`.
- A ship's builders are those who designed, fed or fastened one of its parts, last carried one by `move` (even to where it was), or tied one of its threads, even if they've been dismissed. Nothing else earns credit. The plaque and the news name each once, in alphabetical order.
- A thread whose slack `keep` changes counts as tied by the keeper, and any other keeps its rigger. A part's feeder and carrier are forgotten only when it's withdrawn. A part that was in its bottle before those were recorded begins with neither.

### Accounts and connections
- A password is one word of 8 characters or more, in UTF-8, and can't be a common one. An older account whose password isn't UTF-8 is weak: where that has a byte that isn't UTF-8, any other such byte will do.
- A player may send 5 commands a second, after a burst of 250, in lines of up to 512 bytes. An address may try 100 sign-ups an hour.
- Every well-formed `begin` within an address's allowance counts, even if it's then refused or its bottle is abandoned. One past the allowance changes nothing and uses no bottle number, and a line that's turned away for coming too fast doesn't count. A restart renews an address's allowances, and an IPv6 /48 counts as one address.
- At the gate, a line of over 256 bytes, a wrong password or an unknown command closes the connection. So do five silent minutes there, or a silent hour in the yard, whether between lines or within one. A line may also be cut off an hour after it began.
- A client that closes its sending side gets the whole reply to each whole line that it sent, without pauses, and then the connection closes. A last line with no newline isn't run.

### Talk and news
- Long talk is broken at spaces where it can be, dropping only those, and otherwise between Unicode characters, even if one is an accent on the last. Its speaker sees the same breaks as everyone else, and its lines are one notice, with no other news between them.
- Talk can still wrap in a window of under 80 columns, and a line with a ship's name in it can wrap too.
- News isn't kept for players who are away, or who fall 1,000 notices behind.
