# Notes

## Open questions about the spec
- **What happens after a tug that doesn't finish the ship?** Here the giant eases the threads back and everything folds the way it rose, so a ship has to go up in one tug.
- **Is a bare hull a ship?** Here it isn't. The giant also wants a mast and a sail, with every mast upright and every sail set.
- **Can a part hit a worker, or foul a thread?** Here it can't. The bottle has depth, and workers and threads pass beside the parts.
- **Is a worker who disconnects out?** Here they stay where they were, so that a dropped line can't get a ship corked early. A crewmate can fetch them out.

## Rules that must always hold
1. No part passes through glass or another part, on the way in or while it swings upright.
2. A thread never stretches.
3. A slack thread pulls nothing.
4. A ship is finished only when every part is connected to the hull and all the workers are out.
5. A finished ship stays on the shelf for good, with the names of those who built it.
6. Nobody but its crew can change my ship.
7. Work that the server has confirmed isn't lost in a crash.
