# Notes

## Open questions
None.

## Rules that must always hold
1. However far back I step, the traced pieces cover my villager's chromosomes exactly once, with no gap and no overlap.
2. Each piece is shown with the ancestor that it really came from.
3. An ancestor who is reached along several lines is counted as one person.
4. An ancestor is gray when no piece comes from them, and only then.
5. A stretch that two villagers share meets in the latest ancestor from whom both inherited it.
6. Stepping forward tells the same story as stepping back, and a founder's piece that has vanished never returns.
7. No key and no window size breaks the exhibit, and quitting gives the terminal back.
8. With `--unattended`, no sequence of keys ends or suspends the exhibit, or changes its village.
9. If I step into a generation and then press only m, I visit every star in it before I leave it.
10. With colors or without, a card shows each set in each column where that set has a piece.
11. The page of lines lists every line between the two people exactly once, and is the same whether I walked back or forward to it.
12. Each site that the descendant inherited from the ancestor arrives by exactly one line, and no other site arrives. So a relative is gray exactly when no line brings anything.
13. A site that's lost on a line never returns further down it.
14. After r, nothing that the last visitor did shows or matters. The same keys give the same screens as in an exhibit that was just started in that village.
15. When I point at someone after a step, each of their pieces in the strips shows a dot, and no other piece does. With two villagers, those are the stretches that meet in them. That holds at any window size, with colors or without.

## Other rules
- Today's villagers can be picked for a walk back, and the founders for a walk forward. Nobody else can.
- Two villagers share a stretch if both inherited it from the same chromosome of one ancestor. Founders are unrelated.
- Two villagers' ancestors have no × badge.
- Each generation has 18 women and 18 men, and is born 25 years after the last, from 1700 to 2000.
- Everyone marries once, within their generation. Cousins may marry, but not a sister and a brother. A couple has up to five children, or none.
- People have three pairs of chromosomes, of 25, 20 and 15 sites, and no sex chromosomes or mutations. That's far less than real people have, so that ancestors go gray within a few steps. The help page says so.
- A piece is an unbroken run on one of an ancestor's chromosomes, so two pieces side by side can name the same ancestor.
- A card is too narrow for a column per site, so a column is colored if any of its sites is. The strips show every site.
- People outside the family are dim names with no card. Only family can be gray, and they turn gray once a step's pieces have landed.
- With two villagers, an ancestor is gray only if neither has a piece of theirs. A villager can't be compared with themselves.
- A shared stretch with room for a label shows the birth year of the ancestor where it will meet. In that ancestor's generation it shows their name. Further back it shows both, or just the year if it's narrow, so a name alone always means a card on show.
- A dotted piece that's one column wide, or that its label fills, has its dot in place of its crack. The label stays, as in `•Yusuf`.
- While some bands are dotted, the others fade, except for two villagers' bright and dull ones.
- A site can be shared with both of the other villager's sets. Its strip then shows one meeting: the one in the person at the cursor, or else the more recent. The count includes both, and m visits both.
- m goes to the next star after the cursor in reading order, then further back, and then around again.
- A step back or forward starts the cursor on the generation's first star in reading order. With no star, it's on whoever has the most colored sites. With one villager or a founder, the most lines break a tie, but not with two villagers. Any tie that's left goes to the first in reading order.
- What "can still be found" of a founder is the share of their sites that anyone in the generation on show has, however many have it.
- After a step, t opens the page of lines for a relative, gray or colored, and ends any animation. While picking, or on someone outside the family, it does nothing and the hints don't offer it.
- On a line, everyone below the ancestor shows the set that they got from the person above. A site has the ancestor's color only if it came through everyone above on that line. Someone with no such site is gray, whatever other lines brought them.
- A percentage on that page is of both of the person's sets, so a child has 50%. The total of all lines is rounded once.
- Lines with the most ★ sites come first, then those that brought the most sites, then those that kept a piece for the most generations. A tie is read upward from the descendant, and at the first difference mother comes before father. Right and Left wrap around.
- With two villagers, the page starts with the first one picked, unless only the other descends from the ancestor. If both do, Up or Down goes to the other's first line.
- A site has a ★, in every row and on the set that carried it, if the line brings it to a shared stretch that meets in this ancestor.
- Esc or t closes the page, and keeps the generation and the cursor. Space, Enter, b, f, m, 1, 2, 3, Tab and n close it and then act as usual, even if that's to do nothing. The help, and the keys that `--unattended` ignores, leave it on the same line.
- A blank row separates the ancestor's two sets from the rest of a line.
- r, in either case, goes to the opening screen from anywhere but the help, even in a window that's too small. The village is the one that `--village` names, even after n. Without that option it's drawn at random as at launch. With `--unattended` r keeps the village, even one that was chosen at random.
- The hints have "r restart" just before "? help" whenever the whole row then fits the window, up to its last column. No other hint gives way to it.
- The longest line, the hints and the help each fit 80 by 24. With colors or without, a kept site on a line is `█`, a lost one is `·` and a starred one is `★`.
- Names recur across generations, but never within one, between parent and child, or for a founder or someone alive today.
- With no colors and fewer than 36 rows, a card's column that has a piece in both sets is `█`. In a taller window each set has its own row of `▀`.
- Any key closes the help, with or without Shift or Ctrl, and changes nothing else. Only q, Ctrl-C and Ctrl-Z keep their meaning there, and with `--unattended` they close it too. The two rules about Alt below are exceptions.
- The keypad's 5 without Num Lock closes the help too. So does any other key that the terminal library can't name, if it begins `Esc O`, or is `Esc [`, any numbers, and E, G, ~ or u. Away from the help they do nothing. A paste or a terminal's reply isn't a key.
- Alt and a letter count as Esc and then that letter, so Alt-b closes the help and also steps back. Alt and a capital O begins other keys' sequences, so alone it only closes the help.
- Alt-] followed at once by 1 is read as the start of a terminal's reply. It and the letters after it do nothing, not even close the help, until a pause of a second or so, Enter or an arrow. README.md gives two more such pairs.
- A paste marker that's typed by hand isn't guarded against, even with `--unattended`. README.md says how to recover.
- A smaller window than 80 by 24 shows a request for more room.
