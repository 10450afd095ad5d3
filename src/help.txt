Type a call and press Enter. Bring each dancer to their letter on
the wall, facing in. [A] is a boy, (a) is his partner, and the arrows
show which way they face.

A call is for everyone, unless you begin it by saying who:
  heads, sides    couples A and C, or B and D. In a square, whoever
                  shares a wall with [A] or [C] counts as a head.
  centers, ends   the four in the middle of the floor, or the others
  boys, girls
"four ladies chain" is only for everyone in a square, "two ladies chain"
is for any other ladies chain, and "partner trade" is only for couples.

Tab     finish the call          1-3 Enter  easy, medium or hard round
↑ ↓     browse the calls         0 Enter    open floor, starting at home
Esc     clear the line           Ctrl-S     save a sequence that got home
Ctrl-Z  take back a call         Ctrl-O     read your calling notes
Ctrl-T  hint (twice: whole way)  Ctrl-Q     quit

For a first dance, close this, press 0 and Enter, and call one at a time:
  heads square through, allemande left, promenade
