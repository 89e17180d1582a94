# Reviews

## 2027-01-08, at b730289
No bug found.

### What I tried
All on the built server, but for the exhaustive swing.
- 1,500 random ships, in every bottle, some with masts in the neck, and each rigged up to five ways. Nothing panicked. `try` after `keep` always replied as the trial had. After a kill and a restart, `look` and `try` were unchanged. The giant then told the same captions and snags as the trials, and shelved just the 285 ships that they had found nothing wrong with.
- A mast of every length, folded each way, with sails of every height and number of rows. None gets in its own way.
- A stranger's commands at another's bottle, two players keeping different slacks at once while a third looks, a pasted ship whose last line is cut off, and wrong passwords from another address.
- Names, passwords, titles and talk with colons, NULs, accents in both forms, other encodings and control characters. Lines of 512 and 513 bytes, and the largest page numbers.
- 200 players trying ships with 24 threads at once, and the giant then shelving all 200 in one round. Another player's commands took under 10 ms, and a sign-up under 0.1 s. Paging through the shelf listed each ship once.
- Data saved by the first version, a data folder reached through a link, a second server on the same folder, and a journal cut short. The last two are refused, except that after a kill a cut journal is read up to the cut, and the log says so.

### For the owner to decide
These look deliberate or follow from a stated rule, but could hurt a player.
1. **`keep` can take a builder off the plaque for good, without changing the ship.** ann builds the raft, and bo ties its only thread, with slack 0. ann types `try s 0` and `keep`. The plaque says `Built by ann`, and nobody is warned that bo has lost his place.
2. **Talk can pass for the server's words.** cy types `say hi`, 65 spaces, and `* The giant shelves "Raft", by cy. Type: look 1`. The spaces are passed on, so in the 80-column window that README.md asks for, the rest wraps to look like a line of news. A refusal or another player's talk could be forged in the same way.
3. **An old password that isn't UTF-8 is easy to guess, and can't be changed.** An account that the first version signed up with eight Windows-1251 letters is still opened by eight 0xFF bytes. Since passwords also cross the network in the clear, it matters that no stolen one can be replaced.
4. **Threads pass through parts.** With a wall of hull sections from the putty to the roof between the ring and the raft's mast, the thread runs through the wall and the ship is shelved. SPEC.md only says that parts can't pass through things, but a player might expect a snag.
5. **Some designs are accepted that no bottle takes.** `mast q 4 right 4` is made, but it's five rows tall and the widest neck takes four, so `feed q` is refused. NOTES.md gives a post of 4, and a hull section of 6 rows, as the limits.
6. **Nothing caps the shelf, which is held in memory.** An address that had used its 100 bottles could begin another straight after a restart.

## 2027-01-08, at 5d1e5e7
One small bug. It changes what a player is told, and in no case that I saw whether a ship is shelved.

### Bug: a trial can hide a snag that comes within its SPANS
ann types these, one to a line:

    begin flask Raft, hold, hull k ################, mast m 4, sail s left 1 2, mast n 2, hull b #,
    feed k, in, fasten k 12 0, out, feed m, feed s, feed n,
    in, fasten m 14 1, fasten s on m, fasten n 22 1, out,
    feed b, in, move b 22 3, tie s, tie n slack 2, out

`try` tells her `3 spans drawn: everything stops.` and `SNAG! n hits b at 22 3, marked XX.` Then she types `try 4`.

- **The right answer** is that same snag. NOTES.md says "If a part snags in a step that began within SPANS, the trial tells that snag", and n's step began at 3 spans.
- **The program** shows no snag and no `XX`, and ends with `You stop at 4 spans.`, so the first four spans look clear. Yet `try 4 s 20`, which only changes the slack of a sail on the other mast, does tell n's snag.
- **The giant does the same at the end of his arm.** After `try s 36 n 38`, `keep` and `release`, he says `SNAG! The giant's arm ends at 40 spans.`, though n hits b at 39, as `try s 40 n 38` shows.

Of 1,654 random ships that snag, 6 hid it from a trial of one span more than the snag's caption.

### What I tried
All on the built server, and where the last review didn't look.
- 1,654 more random ships, for answers that should agree: two more spans of slack on every thread, the threads tied in the opposite order, short trials against the full one, and each `up by` against a pull of that length and of one less.
- 60 crews of three, each player on two connections, against a model of who's in the crew, inside and holding. In 99,000 commands, with the giant on his rounds, every job was accepted or refused as it should be. No ship was shelved early, or left ready with no tug due.
- 60 players keeping slacks through 26 kills or shutdowns, rewrites of the journal, and a disk that refused writes and then recovered. None of 111,000 confirmed `keep`s was lost or half done.
- 120 random ships saved by each of five earlier versions. `look` and `replay` were the same in this one, and the unfinished ships could be worked on and shelved.
- Bottles packed with large hull sections, a server paused for two of the giant's rounds, and 10,000 lines of talk during a raising, with one player who never reads. Nobody else was held up.
- Clients that send part of a line, close their sending side, or stay silent at the gate, and slips in the handbook's commands.

### For the owner to decide
The last review's six points still stand. These could hurt a player too.
1. **A client that closes its sending side gets only the first frame of a `replay`.** With `login` and `replay 1` piped in, the raft's film ends after one picture, with no verdict and no warning. Other replies arrive whole, and so does the film if `quit` follows it.
2. **A line that's left unfinished for two minutes closes the connection.** The player is told that they've dozed off, though NOTES.md gives them an hour. It only affects a client that sends keys as they're typed.
3. **A player may be called `nobody`.** While they're in a bottle, `look` says `Inside: nobody.`, just as if it were empty, and `abandon` is refused with `! nobody is still inside.`
4. **An invitation to a player who's away is lost.** They're in the crew, but neither logging in nor `yard` says so, and whoever invited them isn't told that they didn't hear.
5. **One player can use up a shared address's bottles at once.** bo sends `begin flask X` 100 times and gets three bottles. cy, at the same address, is then refused a first one.
