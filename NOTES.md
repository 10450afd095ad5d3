# Notes

## Open questions
- SPEC.md names only circle left and pass through. The set here is sixteen beginners' calls, with none that is danced from waves. Is that the right set?
- A real caller says how far to circle. Here a circle always stops at the next wall.
- Some callers use "heads" for whoever stands at the head walls. Here it means couples A and C, and in a square, boys A and C with whoever shares their walls.

## Rules that must always hold
1. No two dancers finish a call on the same spot, and nobody leaves the floor.
2. If the dancers aren't positioned for my call, it's refused, I'm told why, and nobody moves.
3. A call that's accepted leaves the dancers where real dancers would be.
4. Every scramble starts away from home, and comes with a way home that works.
5. Whatever I've called, there's still a way home.
6. Only a sequence that really brings everyone home is saved as a calling note.
7. Saving a note never loses the notes that I already have.
