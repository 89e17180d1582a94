# Notes

## Open questions about the spec
None.

## Rules that must always hold
1. No part passes through glass or another part, on the way in or while it swings upright.
2. A thread never stretches.
3. A slack thread pulls nothing.
4. A ship is finished only when every part is connected to the hull and all the workers are out.
5. A finished ship stays on the shelf for good. Its plaque names exactly its builders, and never changes.
6. Nobody but its crew can change my ship.
7. Work that the server has confirmed isn't lost in a crash.
8. Nothing that the server shows a player gives away a password.
9. An address can't begin bottles faster by using more accounts or connections.
10. No command in the yard changes anyone's stored password.
11. A bottle's film changes only when the giant tugs that bottle, or its owner abandons it. So a shelved ship's film is kept for good.
12. A trial changes nothing in the yard.
13. A full trial says that the giant would shelve the ship exactly when he would, with those slacks tied and nothing else changed.
14. A held bottle is never tugged or shelved.
15. `keep` sets every slack that the trial named, or none, and changes no knot, eye or part.
16. If nothing else has changed, a plain `try` after `keep` replies as a full trial of those slacks did before it.
17. A `keep` that changes no slack changes nobody's credit.
18. A trial tells the full trial's snag if its step began within SPANS, and never tells another.
19. No line of a player's talk is over 80 bytes, or lacks their name.

## Other rules that a player would notice
The game's `help` pages give the rules of designing, fastening, rigging, trying, keeping and holding. Beyond those:
- The giant passes over a bottle that has no threads, or that's held, even if he was already due. After a tug he also passes over it until its ship changes, its last worker comes out or its last hold goes.
- A hold lasts until its holder or the owner releases it, or its holder is dismissed. Whoever releases it has to be at that bottle. A held bottle can still be worked on and abandoned.
- A dismissal that lifts a hold is told only as a dismissal.
- A trial leaves no film, isn't counted as a tug, and neither brings the giant nor delays him. Only the player who asked hears of it.
- A trial that its SPANS stops has the caption "everything stops", as a raising does at the end of the giant's arm.
- A trial or a tug tells whatever snag a longer pull would meet in a step that began within it, even if it's too short to finish another part's step. The snag, the threads that went taut and the spans at which everything stops are then the longer pull's. The parts are shown as they stood before the unfinished step, so `XX` can be ahead of them.
- A trial refuses a line that's wrong first, then a player who isn't at an unfinished bottle, then a ship without threads, and then the first named part without one, even if there's no such part.
- `keep` takes the last trial that was accepted on that connection, whatever its SPANS or verdict, and can take it again. Any accepted trial replaces the last, so there's nothing to keep after a plain `try`. A player's other connections have trials of their own.
- Only the crew can `keep`. Anyone else can keep the same trial once they've been invited.
- A thread whose slack `keep` changes counts as tied by the keeper, for the plaque and for the giant. One that already has the slack that was tried is left just as it is: its rigger keeps the credit, and it doesn't bring the giant back. The reply and the news list both kinds.
- `keep` refuses a line that's wrong first, then a player with no trial of slacks at the bottle that they're at, then a bottle that has been shelved or abandoned since, then the first named part without a thread, and then a player outside the crew.
- After a tug that doesn't finish the ship, everything folds the way it rose, so a ship has to go up in one tug.
- A bare hull isn't a ship. The giant also wants a mast and a sail, with every mast upright and every sail set.
- Workers and threads pass beside the parts, and foul neither them nor the glass. So a thread that's led to an eye in the neck cuts the corner of the shoulder.
- A worker who disconnects stays inside, so that a dropped line can't get a ship corked early. A crewmate can fetch them out.
- A part that's still on the bench counts as unconnected, so it has to be fitted or scrapped.
- A sail that swings out of the mouth is in the way of the cork, so its ship isn't finished.
- Nothing falls. A loose part hangs where it's left, and is in the way there. Parts are never turned as they're carried.
- A part is carried or withdrawn by any clear way, even one that goes out of the mouth and back in by another row.
- A part is fed by the highest row in which all of it gets past the mouth by sliding straight in, and is refused if there's none.
- A part moves by a whole notch or cell, and only if the giant could draw its thread through all of that step. The spans in a raising's captions are those drawn as the step began.
- A part has one thread, and a thread has one eye at most. A sail's knot is at the outer end of the lowest of its widest rows.
- A ship's builders are those who designed, fed or fastened one of its parts, last carried one by `move`, or tied one of its threads, even if they've been dismissed. Owning it, being in its crew, trying, holding, releasing and a refused command earn nothing. The plaque and the news name each once, in alphabetical order.
- Fastening and unfastening change neither a part's feeder nor its carrier, and withdrawing it forgets both. A part that was in its bottle before those were recorded begins with neither.
- A `move` to where the part already is counts as carrying it, but doesn't bring the giant back.
- Workers inside a bottle only hear how its raising ended. Those outside see it played, and typing skips the pauses.
- A ship has at most 40 parts and a crew of 20. An owner has at most 3 unfinished bottles, and can begin no more once 1,000 of theirs are shelved.
- A hull section is at most 24 by 6, a mast 16 long on a post of 4, and a sail 10 by 16. A mast on a post of 4, or a hull section of 5 or 6 rows, can be made but fits no neck.
- A player may send 5 commands a second, after a burst of 250, in lines of up to 512 bytes. An address may try 100 sign-ups an hour.
- Every well-formed `begin` within an address's allowance counts, even if it's then refused, and abandoning a bottle gives nothing back. One past the allowance changes nothing and uses no bottle number. A line that's turned away for coming too fast isn't read, so it doesn't count.
- A restart renews an address's allowances, and an IPv6 /48 counts as one address.
- Long talk is broken at spaces where it can be, dropping only those, and otherwise between Unicode characters, even if one is an accent on the last. Its speaker sees the same breaks as everyone else. No other news comes between its lines, which count as one notice.
- A password is one word of 8 characters or more, in UTF-8, and can't be a common one.
- At the gate, a line of over 256 bytes, a wrong password or an unknown command closes the connection. So do five silent minutes there, or a silent hour in the yard, whether between lines or within one. A line may also be cut off an hour after it began.
- A client that closes its sending side gets the whole reply to each whole line that it sent, without pauses, and then the connection closes. A last line with no newline isn't run.
- News isn't kept for players who are away, or who fall 1,000 notices behind.
- An invitation to a player who's away is never told to them, though they're in the crew.
- `look` can't tell a worker called `nobody` from an empty bottle.
