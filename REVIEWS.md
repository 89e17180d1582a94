# Reviews

## 2027-01-08, at b730289
No bug found.

### What I tried
All on the built server, but for the exhaustive swing.
- 1,500 random ships, in every bottle, some with masts in the neck, and each rigged up to five ways. Nothing panicked. `try` after `keep` always replied as the trial had. After a kill and a restart, `look` and `try` were unchanged. The giant then told the same captions and snags as the trials, and shelved just the 285 ships that they had found nothing wrong with.
- A mast of every length, folded each way, with sails of every height and number of rows. None gets in its own way.
- A stranger's commands at another's bottle, two players keeping different slacks at once while a third looks, a pasted ship whose last line is cut off, and wrong passwords from another address.
- Names, passwords, titles and talk with colons, NULs, accents in both forms, other encodings and control characters. Lines of 512 and 513 bytes, and the largest page numbers.
- 200 players trying ships with 24 threads at once, and the giant then shelving all 200 in one round. Another player's commands took under 10 ms, and a sign-up under 0.1 s. Paging through the shelf listed each ship once.
- Data saved by the first version, a data folder reached through a link, a second server on the same folder, and a journal cut short. The last two are refused, except that after a kill a cut journal is read up to the cut, and the log says so.

### For the owner to decide
These look deliberate or follow from a stated rule, but could hurt a player.
1. **`keep` can take a builder off the plaque for good, without changing the ship.** ann builds the raft, and bo ties its only thread, with slack 0. ann types `try s 0` and `keep`. The plaque says `Built by ann`, and nobody is warned that bo has lost his place.
2. **Talk can pass for the server's words.** cy types `say hi`, 65 spaces, and `* The giant shelves "Raft", by cy. Type: look 1`. The spaces are passed on, so in the 80-column window that README.md asks for, the rest wraps to look like a line of news. A refusal or another player's talk could be forged in the same way.
3. **An old password that isn't UTF-8 is easy to guess, and can't be changed.** An account that the first version signed up with eight Windows-1251 letters is still opened by eight 0xFF bytes. Since passwords also cross the network in the clear, it matters that no stolen one can be replaced.
4. **Threads pass through parts.** With a wall of hull sections from the putty to the roof between the ring and the raft's mast, the thread runs through the wall and the ship is shelved. SPEC.md only says that parts can't pass through things, but a player might expect a snag.
5. **Some designs are accepted that no bottle takes.** `mast q 4 right 4` is made, but it's five rows tall and the widest neck takes four, so `feed q` is refused. NOTES.md gives a post of 4, and a hull section of 6 rows, as the limits.
6. **Nothing caps the shelf, which is held in memory.** An address that had used its 100 bottles could begin another straight after a restart.
