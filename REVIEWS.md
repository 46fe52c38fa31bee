# Reviews

## 2027-01-07, at 3d374d2: no bug found
I read all of the program, and typed into the built one on a terminal.

**What I tried**
- In 60 villages, I checked the screens against each other. The 1,644 lines that t showed, 2 to 6 generations back, were all different, matched the × badges, the percentages and the gray cards, and brought each villager's sites exactly once. m's tours, 497 stops in all, added up to the stretches that each pair shares. What's left of a founder matched the strips and never grew.
- With `--unattended`: about 29,000 random keys and bytes among resizes, Esc before each ASCII character both at once and slowly, floods of Ctrl-C and Ctrl-Z, and the exit keys in 715 other encodings. It kept running, and r gave the opening screen again, except after the paste marker below.
- Ctrl-Z, a resize and `fg` on the page of lines. Four signals, a closed terminal and no terminal. NO_COLOR and other kinds of terminal. Windows from 0 by 0 to 3,000 by 1,000. The smallest and largest village numbers, and bad ones. Hundreds of r, n and m in a row, with no growth in memory.

**Known gaps, for the owner to decide**
1. **A visitor can lock an unattended exhibit.** Type `Esc [ 2 0 0 ~`, even with half a second between the keys. Half a minute later it still answered no key, not even r, and nothing on the screen said why. Both ways out that README.md gives work. An earlier ticket accepted this.
2. **With `--unattended` and no `--village`, r keeps the village.** Ten presses gave the same one, where the ticket asks for a new one at random. It's the open question in NOTES.md.
3. **"Still to meet" with nothing bright.** With `--village 29`, press 2, Space, Left five times and b six times. It says "2 still to meet", and no stretch is bright. An earlier ticket accepted this too.

**Small things that I don't count as bugs**
- With two villagers, a colored card can open on "No line brought anything." With `--village 2`, press 2, Space, b five times, Down, Right three times and t. That's about Ada's line to Marco, and Down shows the 1% that she gave Maud. The ticket asked for that order.
- "Press any key" has two exceptions. The keypad's 5 without Num Lock (`Esc [ E`) leaves the help open. Alt and a letter count as Esc and then that letter, so Alt-b closes the help and also steps back.
