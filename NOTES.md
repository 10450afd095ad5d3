# Notes

## Rules that must always hold
1. No two dancers finish a call on the same spot, and nobody leaves the floor.
2. A call is danced only if it's possible under the name that I gave it. Otherwise it's refused, I'm told truly why, and nobody moves.
3. A call that's accepted leaves the dancers where real dancers would be, and the picture comes to rest there.
4. Every scramble starts away from home, and comes with a way home that works. A way that's shown as the shortest is the shortest.
5. Whatever I've called, there's still a way home.
6. Only a sequence that really brings everyone home is saved as a calling note, and the note brings them home when I read it back.
7. Saving a note never loses the notes that I already have.
8. No key drops my round until I press Enter on a round's number, or quit.
9. Lead right, circle to a line, veer left, dive through, wheel and deal and ferris wheel never part a couple that dances them. The same two end side by side, facing the same way, with the same one on the left.
10. A call is listed, hinted and saved in words that dance that same call when I type them, and my old notes still work.
11. Wherever star through is accepted, slide through is accepted for the same dancers, and leaves everyone just where star through does.
12. In a slide through, a boy always ends a quarter turn to his right, and a girl a quarter turn to her left.
13. At 80 by 24 and larger, no explanation, warning or list of who is ready is ever cut off.
14. At those sizes, the list warns me, by "Not for" or "Nobody is positioned", exactly when the call that it explains would be refused for those I called.
15. From 40 by 10 up, I can see the call line, and see that a call was refused, unless the help or my notes are open.

## Other rules

### The dancers
- Left and right are the dancers' own. A couple may be of either sex, unless a rule here says otherwise.
- "heads" means couples A and C, and in a square, boys A and C with whoever shares their walls. The sides are the other four.
- Dancers who face across the square step into the middle for a call that needs them face to face. If only some of those called face in, the refusal names one who doesn't. Centers who finish a call with an empty wall before or behind them step out to it, unless the ends stand as in lines.

### The calls
- A circle always stops at the next wall.
- Allemande left ends in a square. If the new couples would be between walls, they move on counterclockwise to the next.
- Right and left through and ladies chain need each girl on a boy's right. Star through needs a boy facing a girl.
- Slide through is accepted where pass through is, for the same dancers. Each two pass right shoulders, change spots and turn by rule 12, so two boys, or two girls, end facing opposite ways. But it's refused for leaving no way home if it would end in a square with two boys or two girls at every wall, one facing in and one out.
- Square through 2 and 3, flutter wheel and lead right are accepted just where square through is, for the same dancers. In a flutter wheel the two left-hand dancers change spots, and end facing the other couple. In lead right each couple wheels a quarter right, and ends back to back with the other.
- Circle to a line, veer left, dive through and swing through are only for everyone, from eight chain through position. Unlike real dancers, these never veer or swing into one long line, or four at a time.
  - Circle to a line: each outside couple and the couple that it faces make a line on the outside couple's side, facing in, with the inside couple on the left.
  - Veer left: each couple slides left and forward, into a two-faced line with the couple that it faced.
  - Dive through: the outside couples move into the center, and the inside couples move out and trade. Each inside couple must be a boy and a girl, either way round.
  - Swing through: all step to right-hand waves. Those with a neighbor on their right trade, and then those with one on their left. It also starts from two waves of four, of either hand, without the step.
- Wheel and deal and ferris wheel are for everyone, from two lines of four made of couples.
  - Wheel and deal: each couple wheels half way round, toward the middle of its line. If both faced the same way, the right-hand couple ends in front. Otherwise they end facing each other.
  - Ferris wheel is only for two-faced lines. Couples facing out do their part of wheel and deal. Those facing in pass to the far half of the center, and wheel to face each other.
- Run pairs the dancers as if everyone traded, and exactly one of each pair must have been called. They change spots, and only that one turns around.
- A strict name is accepted just where its plain call is and its own rule, below, holds. The list, Tab and a refusal use the strict name, even for a short form of it, but a call that's accepted is listed and saved under its plain name.
  - "four ladies chain" and "4 ladies chain" are for everyone in a square.
  - "two ladies chain" and "2 ladies chain" are for any other ladies chain. For everyone in a square, I'm told to call heads or sides.
  - "partner trade" needs every two who would trade to stand next to each other and face the same way.

### Typing
- "thru" is read as "through", "flutterwheel" as "flutter wheel", and "girls" as "ladies" in any ladies chain.
- Square through with no number, or with 4, is four hands however it's shortened, and is listed without a number. With 2 or 3, in digits or words, it stops after that many hands, without turning. Other numbers aren't understood.
- "all" and "ladies" on their own are short for allemande left and ladies chain, which they begin. Any other word for the dancers needs a call after it. "all l" asks whether I mean allemande left or a call for all, such as lead right.
- A digit is typed like any other character. Enter on a line that holds only 0, 1, 2 or 3, spaces aside, begins that round and clears the line, and drops an unsaved sequence without asking. Until then, the line says what Enter will do, on a second row if both don't fit on one. Any other number on its own isn't understood. Tab finishes 2 or 4 as that ladies chain.
- ? opens the help only while the line is empty.

### Rounds and notes
- The shortest way home is 2 calls on easy, 3 or 4 on medium, and 5 to 7 on hard.
- Hints, scrambles and shortest ways use all the calls. Easy and medium scrambles keep everyone in couples all the way, so only hard ones are mixed with swing through and run. A hint or a new round takes under a second.
- Calling can go on after the dancers are home, and the sequence can be saved whenever they're home again. Hints don't stop it from being saved.
- A note that the file already holds isn't added again.
- Notes are kept only in a regular file. A folder, a pipe or a device is neither read nor saved over.

### The screen
- The list shows a page of sixteen calls at a time, and says how many more there are. It turns to the page that has the call being typed.
- Under an explanation, the list says in green who is ready, which is just "Ready: everyone" if the call for everyone is accepted. If those I called aren't ready but others are, "Not for boys." (or heads, and so on) comes first, in red. A line that names nobody gets "Not for everyone." If no group is ready, it says only "Nobody is positioned for it."
- The heading over the floor says "Waves" for two waves of four, and "Two-faced lines" for those.
- A call takes effect at once. One that's entered while the dancers are still moving cuts that animation short.
- In the picture, the boys stand still during a ladies chain, and every hand of a square through passes right shoulders. Dancers who are passing may cover each other for a moment.
- As a window gets smaller, the keys go on working, and its parts give way until it's enlarged again.
  - The floor and the list shrink first. Whenever the floor has no room for all eight dancers with their arrows, where they are at that moment, it says in their place that the window is too small. If those words are cramped there, they also cover the top row.
  - The calls so far go below 14 rows, the row of keys below 12, and the title below 11.
  - Messages keep their three rows down to 10, and one that needs more ends in an ellipsis.
