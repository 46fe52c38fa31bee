# Reviews

## 2027-01-07, at 3d374d2: no bug found
I read all of the program, and typed into the built one on a terminal.

**What I tried**
- In 60 villages, I checked the screens against each other. The 1,644 lines that t showed, 2 to 6 generations back, were all different, matched the × badges, the percentages and the gray cards, and brought each villager's sites exactly once. m's tours, 497 stops in all, added up to the stretches that each pair shares. What's left of a founder matched the strips and never grew.
- With `--unattended`: about 29,000 random keys and bytes among resizes, Esc before each ASCII character both at once and slowly, floods of Ctrl-C and Ctrl-Z, and the exit keys in 715 other encodings. It kept running, and r gave the opening screen again, except after the paste marker below.
- Ctrl-Z, a resize and `fg` on the page of lines. Four signals, a closed terminal and no terminal. NO_COLOR and other kinds of terminal. Windows from 0 by 0 to 3,000 by 1,000. The smallest and largest village numbers, and bad ones. Hundreds of r, n and m in a row, with no growth in memory.

**Known gaps, for the owner to decide**
1. **A visitor can lock an unattended exhibit.** Type `Esc [ 2 0 0 ~`, even with half a second between the keys. Half a minute later it still answered no key, not even r, and nothing on the screen said why. Both ways out that README.md gives work. An earlier ticket accepted this.
2. **With `--unattended` and no `--village`, r keeps the village.** Ten presses gave the same one, where the ticket asks for a new one at random. It's the open question in NOTES.md.
3. **"Still to meet" with nothing bright.** With `--village 29`, press 2, Space, Left five times and b six times. It says "2 still to meet", and no stretch is bright. An earlier ticket accepted this too.

**Small things that I don't count as bugs**
- With two villagers, a colored card can open on "No line brought anything." With `--village 2`, press 2, Space, b five times, Down, Right three times and t. That's about Ada's line to Marco, and Down shows the 1% that she gave Maud. The ticket asked for that order.
- "Press any key" has two exceptions. The keypad's 5 without Num Lock (`Esc [ E`) leaves the help open. Alt and a letter count as Esc and then that letter, so Alt-b closes the help and also steps back.

## 2027-01-07, at 72978c7: a second look, no bug found
I read all of the program again, and tried what the review above didn't.

**What I tried**
- All 9,999 villages that a launch, n or r can draw, through a caller that I didn't commit. Each keeps the rules in NOTES.md on names, couples and children. I built each story's scene for every village's most closely tied founder and villager, and the longest sentence had 76 characters.
- Lines that span all 12 generations, in the built program. In 13 villages, 2,033 pages were the same in every cell and color whether I walked back or forward. No line came twice, and the counts matched the × badges. That includes the most lines in any of the 9,999: 609, in village 9148.
- In tmux, 120 bursts of keys among resizes, many during a step. Ctrl-L never changed the screen afterwards, so nothing stale was left on it. Also shrinking and restoring the window at once, SIGTSTP and SIGSTOP from outside, Ctrl-Z during a step and then `bg`, piped input or output, and the colors that `TERM=linux` gets.
- Idling and load. Left alone for a few seconds, it used no processor time and wrote nothing. With a key held at 30 a second, a press cost at most 13 ms. When the terminal stopped reading and then went on, r gave the right screen. SIGTERM still ended it while the terminal wasn't reading, after 12 seconds.
- With `--unattended`, half-typed escape sequences, fast and slow, and the exit keys in the same burst as a key that opens or closes a page. It kept running, in its village.

**Known gaps, for the owner to decide**

The three above stand, and I tried only the first again. The paste marker seems to have no time limit: it locks the exhibit even if a minute passes between Esc and `[ 2 0 0 ~`. So the Esc can be the last visitor's, as long as no other key comes between.

**Small things that I don't count as bugs**

In the first two the program differs from its description, but an owner could fairly want it as it is, and mend the words.
- **A piece that its name fills gets no dots,** though README.md and the help say that pointing at someone dots their pieces. With `--village 3`, press b four times and Right twice. Yusuf gave 5%, his one band reads `▏Yusuf`, and there's no dot on the screen. The other bands do fade, if there are colors. No dot showed for 24 of the 708 colored ancestors that I pointed at.
- **With two villagers, lines don't break a tie for the cursor.** NOTES.md says that with no star it starts on the most colored sites, "and then the most lines". With `--village 4`, press 2, Space and b five times. Igor and Priya each have 31 colored sites, and the cursor is on Igor with 2 lines, not Priya with 7. Those cards have no × badge, so only t shows the counts.
- **Alt-] and then 1, within about 50 ms, swallows the letters that follow,** even r and even with `--unattended`, for as long as they come half a second apart. `Esc P 1` and `Esc _ G` do the same. A pause of a second or so, Enter or an arrow frees it.
