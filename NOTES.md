# Notes

## Open questions
None.

## Rules that must always hold
1. No two dancers finish a call on the same spot, and nobody leaves the floor.
2. A call is danced only if it's possible under the name that I gave it. Otherwise it's refused, I'm told truly why, and nobody moves.
3. A call that's accepted leaves the dancers where real dancers would be, and the picture comes to rest there.
4. Every scramble starts away from home, and comes with a way home that works. A way that's shown as the shortest is the shortest.
5. Whatever I've called, there's still a way home.
6. Only a sequence that really brings everyone home is saved as a calling note, and the note brings them home when I read it back.
7. Saving a note never loses the notes that I already have.
8. No key drops my round until I press Enter on a round's number, or quit.

## Other rules
- The calls are the sixteen in the list on the screen.
- A circle always stops at the next wall.
- "heads" means couples A and C, and in a square, boys A and C with whoever shares their walls. The sides are the other four.
- Home means that everyone is on their own spot and facing in.
- A session opens on an easy scramble. The shortest way home is 2 calls on easy, 3 or 4 on medium, and 5 to 7 on hard.
- Dancers who face across the square step into the middle for a call that needs them face to face. If only some of those called face in, the refusal names one who doesn't. Centers who finish a call with an empty wall before or behind them step out to it, unless the ends stand as in lines.
- Square through is always four hands. Right and left through and ladies chain need each girl on a boy's right.
- "four ladies chain" and "4 ladies chain" are accepted only for everyone in a square, where "ladies chain" is. "two ladies chain" and "2 ladies chain" are accepted wherever "ladies chain" is, except for everyone in a square, who are told to call heads or sides. "girls" may stand for "ladies" in each.
- "partner trade" is accepted only where "trade" is, and only if every two who would trade stand next to each other and face the same way. They may be of either sex.
- Those five names are strict. A refusal uses the name that was given, with "ladies" for "girls", but a call that's accepted is listed and saved under its plain name. A short form that fits only one strict name follows its rule, and Tab finishes it as that name. The screen explains that name, says who is ready for it, and says if those who were called aren't.
- Allemande left ends in a square. If the new couples would be between walls, they move on counterclockwise to the next.
- A digit is typed like any other character. Enter on a line that holds only 0, 1, 2 or 3, spaces aside, begins that round and clears the line, and drops an unsaved sequence without asking. Until then, the line says what Enter will do. Any other number on its own isn't understood. Tab finishes 2 or 4 as that ladies chain.
- ? opens the help only while the line is empty.
- "all" and "ladies" on their own are short for allemande left and ladies chain, which they begin. Any other word for the dancers needs a call after it.
- Whenever the floor has no room for all eight dancers with their arrows, where they are at that moment, it says in their place that the window is too small. If those words are cramped there, they also cover the heading. The keys go on working, and a larger window brings the floor back. Dancers who are passing may cover each other for a moment, at any size.
- In the picture, the boys stand still during a ladies chain.
- A call takes effect at once. One that's entered while the dancers are still moving cuts that animation short.
- Calling can go on after the dancers are home, and the sequence can be saved whenever they're home again. Hints don't stop it from being saved.
- A note that the file already holds isn't added again.
- Notes are kept only in a regular file. A folder, a pipe or a device is neither read nor saved over.
