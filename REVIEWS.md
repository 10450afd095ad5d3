# Reviews

## 2027-01-06, after slide through
I found one small bug, on the screen. I found no wrong dance, lost note or crash.

### Bug: the list of who is ready for run is cut off, and leaves out the girls
- **Input:** 0 and Enter, `heads square through`, `star through`. Then type `girls run`, without Enter.
- **Right answer:** the line under the explanation names heads, sides, centers, ends, boys and girls. All six can run there, and Enter does dance `girls run`. The list has to say who is ready for each call (the ticket for the everyday calls, and README.md).
- **What it did:** `Ready: heads, sides, centers, ends, boy…`, at 80 by 24 and at 160 by 50 alike. The girls, whom I called, aren't shown as ready.
- The line is too long in 4,096 of the 65,024 positions, and only for run.

### For the owner to decide
1. **Should slide through be danced where it leaves no way home?** This is the open question in NOTES.md. From home, call half sashay, heads star through, circle to a line, centers square through and centers trade. Everyone is face to face, so the ticket allows `slide through` and real dancers could do it, but it's refused. `centers slide through` is accepted there, and then `ends slide through` is refused. In all, 2,304 slide throughs are refused this way, and I found no other departure from the ticket.
2. **Should the list say when those who were called aren't ready?** After `heads square through`, type `boys slide through`. The list says `Ready: everyone` in green, which a learner may take to include the boys, and Enter refuses it. NOTES.md promises a warning only for the five strict names.

### What I tried
- **Dancing:** I listed every accepted call from all 65,024 positions. Slide through and pass through, for each group, match a model that I wrote from the ticket, but for question 1. Slide through ends where star through does wherever that's accepted, and every position is at most 7 calls from home. I read samples of the calls for couples, lines and all eight by hand.
- **Typing,** in the built program on a terminal: about 50 short forms and odd spellings, Tab and the arrows, control keys, pasted lines, a paste of 120 KB, and windows from 1 by 1 to 250 by 70.
- **Rounds:** I typed in the hinted way home for 84 scrambles, at all three levels, and each got home. Over 1,200 more rounds, 600 of them hard, the slowest round took 0.16 s and the slowest hint 0.18 s.
- **Notes:** saving twice, two copies saving at once, a file cut short or replaced while in use, links, a folder, a device, a missing folder, CRLF, UTF-16, control characters and very long lines. What the file held was always kept, and the saved notes that I read back all led home.
- **Not tried:** a file that the user may not write. I didn't watch the animation frame by frame.

## 2027-01-06, a second look
I looked where the review above didn't, and found no new bug. Its bug, the cut-off list of who is ready for run, is still there, and its two questions still stand.

### What I tried
- **Dancing:** I wrote a separate model, by geometry, of twenty calls: all but pass, star and slide through, the two circles, allemande left, right and left grand and promenade. For every group, from all 65,024 positions, the program accepts the same calls and ends in the same places. I had read the code first, so the model may share its reading of a rule. The last five of those eight calls I only read.
- **Animation:** I measured every frame of every accepted call. No two dancers are ever at the same point, nobody moves half a spot or turns right round in one frame, and everyone fits on the floor at eleven window sizes from 80 by 24 up. I also resized the window during a promenade.
- **Short forms:** every way to shorten the words of each name, alone and after all, heads, girls and ladies (11,180 lines). Each gives the call that NOTES.md says, or asks. The exception is harmless: `ladies c` is ladies chain without asking about the circles, which girls can't dance alone.
- **Notes:** a read-only file, an unreadable file and a read-only folder each give "Not saved… access is denied", and nothing is lost. A private file stays private. If the file has a second hard link, that name keeps the old text and doesn't get the new note. A file of 100,000 notes saves and scrolls, and a sequence of 2,000 calls is saved whole. A line taller than the window can be read to its end.
- **Starting and stopping:** `-`, an empty name, two names and no terminal each get a clear error. The terminal is put back after SIGTERM, SIGHUP, SIGINT and SIGQUIT.
