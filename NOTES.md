# Notes

## Open questions
None.

## Rules that must always hold
1. However far back I step, the traced pieces cover my villager's chromosomes exactly once, with no gap and no overlap.
2. Each piece is shown with the ancestor that it really came from.
3. An ancestor who is reached along several lines is counted as one person.
4. An ancestor is gray when no piece comes from them, and only then.
5. A stretch that two villagers share meets in the latest ancestor from whom both inherited it.
6. Stepping forward tells the same story as stepping back, and a founder's piece that has vanished never returns.
7. No key and no window size breaks the exhibit, and quitting gives the terminal back.
8. With `--unattended`, no sequence of keys ends or suspends the exhibit, or changes its village.
9. If I step into a generation and then press only m, I visit every star in it before I leave it.
10. With colors or without, a card shows each set in each column where that set has a piece.
11. The page of lines lists every line between the two people exactly once, and is the same whether I walked back or forward to it.
12. Each site that the descendant inherited from the ancestor arrives by exactly one line, and no other site arrives. So a relative is gray exactly when no line brings anything.
13. A site that's lost on a line never returns further down it.
14. After r, nothing that the last visitor did shows or matters. The same keys give the same screens as in an exhibit that was just started in that village.
15. When I point at someone after a step, each of their pieces in the strips shows a dot, and no other piece does. With two villagers, those are the stretches that meet in them. That holds at any window size, with colors or without.

## Other rules
### The village
- Each generation has 18 women and 18 men, and is born 25 years after the last, from 1700 to 2000. Founders are unrelated.
- Everyone marries once, within their generation. Cousins may marry, but not a sister and a brother. A couple has up to five children, or none.
- People have three pairs of chromosomes, of 25, 20 and 15 sites, and no sex chromosomes or mutations. That's far less than real people have, so that ancestors go gray within a few steps. The help page says so.
- Names recur across generations, but never within one, between parent and child, or for a founder or someone alive today.

### Cards and strips
- Today's villagers can be picked for a walk back, and the founders for a walk forward. Nobody else can.
- Only family can be gray, and they turn gray once a step's pieces have landed. Everyone else is a dim name with no card.
- Two villagers' ancestors have no × badge.
- A card is too narrow for a column per site, so a column is colored if any of its sites is. The strips show every site.
- With no colors and fewer than 36 rows, a card's column that has a piece in both sets is `█`. In a taller window each set has its own row of `▀`.
- A piece is an unbroken run on one of an ancestor's chromosomes, so two pieces side by side can name the same ancestor.
- A label that doesn't fit its band is cut to its first word, or left out.
- A shared stretch's label is the birth year of the ancestor where it will meet. In that ancestor's generation it's their name. Further back it's the year and then the name, so a name alone always means a card on show.
- A site can be shared with both of the other villager's sets. Its strip then shows one meeting: the one in the person at the cursor, or else the more recent. The count includes both and m visits both, so the count can say "still to meet" when nothing is bright.
- A dotted piece that's one column wide, or that its label fills, has its dot in place of its crack, as in `•Yusuf`. While some bands are dotted, the others fade, except for two villagers' bright and dull ones.
- What "can still be found" of a founder is the share of their sites that anyone in the generation on show has, however many have it.

### Steps and the cursor
- With no star in the generation, a step starts the cursor on whoever has the most colored sites. With one villager or a founder, the most lines break a tie, but not with two villagers. Any tie that's left goes to the first in reading order.
- m takes a generation's stars in reading order, then goes further back, and then around again. Pieces fly only if it goes back by exactly one generation. If the two share nothing, it does nothing.
- Pieces fly on while I point at someone, but stop if I pick someone else or open the page of lines.

### The page of lines
- It opens for any relative, gray or colored. While picking, or on someone outside the family, t does nothing and the hints don't offer it.
- With two villagers, it starts with the first one picked, unless only the other descends from the ancestor. It's about one of them at a time, so a colored card's page can say "No line brought anything".
- The ancestor's two whole sets come first, and then a blank row. Everyone below shows the set that they got from the person above, and is gray if nothing in it came down this line, whatever other lines brought them.
- A site has the color of the ancestor's set that it came from. Its ★ is in every row, on the set that carried it. `█`, `·` and `★` are the same with colors or without.
- A percentage is of both of the person's sets, so a child has 50%. The total of all lines is rounded once.
- Lines with the most ★ sites come first, then those that brought the most sites, then those that kept a piece for the most generations. A tie is read upward from the descendant, and at the first difference mother comes before father.
- The help, and the keys that `--unattended` ignores, leave the page on the same line.

### Keys and the window
- Caps Lock makes no difference.
- Any key closes the help, with or without Shift or Ctrl, and changes nothing else. That includes r, and keys that do nothing elsewhere because the terminal library can't name them, such as the keypad's 5. Those are the ones that begin `Esc O`, or are `Esc [`, any numbers, and E, G, ~ or u. A paste or a terminal's reply isn't a key. In an attended exhibit q, Ctrl-C and Ctrl-Z keep their meaning, and README.md's limits of the keys apply too.
- The hints have "r restart" just before "? help" whenever the whole row then fits the window, up to its last column. No other hint gives way to it.
- The longest line, the hints and the help each fit 80 by 24. A smaller window shows a request for more room, but the keys still work, and nothing is lost by shrinking it.
- In a large window the exhibit is at most 150 columns wide, and sits in the middle.
