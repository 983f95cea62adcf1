# Reviews

## 2027-01-08, at e26df42

One bug was found. It's in saving, and none was found in Undo. Everything here was seen in the built page, in Chromium.

### Bug: after a crash, an early press loses saved snails for good

**Input.**
1. In a new browser profile, open the page, press Chill for Pip, and wait 8 seconds.
2. Hatch egg 1 and Finish it, and then do the same with egg 2. The tank now has eight snails, with Winkle and Nerita.
3. Wait 20 seconds, and kill the browser's processes with SIGKILL, as slow/real_browser.py does.
4. Start the browser on that profile, open the page, and press Feast with the mouse as soon as it shows.

**Right answer.** The tank has all eight snails, and the feast is either kept or refused in words. README.md says that snails and plans outlast a crash, which can take only the last moment's work, and that a hatching is never taken back. These two did outlast it: a copy of the same profile, opened without that press, has all eight.

**What it did.** The page opened on the six snails of step 1, took the feast, and stayed at six. Winkle and Nerita were gone, without a warning, and a reload didn't bring them back. Finish does the same as Feast.

**How early.** The loss came in 17 runs, with presses up to 0.15 seconds after the first screen at full speed. With the CPU slowed 4 and 6 times, to stand for a phone, presses at 0.8 and 1.3 seconds still caused it. Later presses lost nothing.

**It can also go the other way.** With a script's `click()` in place of the mouse, the eight snails came back and the feast was lost. Pip showed day 152, and then went back to day 151, without a word.

### For the owner to decide

README.md names each of these gaps. They aren't counted as bugs, but each can cost someone work.

- **A window that's still on the release before plans wipes every plan.** I planned 18 fasts in this release, and pressed Graze in a window on 96994ef. All 18 went, with no warning, and Undo couldn't bring them back.
- **On plain http, two windows lose changes.** Of 40 presses of care, made in pairs at the same instant, 23 were kept, and nothing was said. One person is unlikely to press that fast.
- **A save that can't be read has no way back.** With the save cut short, the page warns and opens a new tank. The first press of care saves that one, and the warning goes. The old text stays in the browser, but the page neither says so nor offers it.
- **Undo can take another window's change.** Window A plans a fast on day 160. Window B changes it to a chill, and back to a fast. A's Undo removes the fast, and B's Undo then changes 0 days.

### What else I tried, and found right

- 510 random steps of planning, routines, Clear plan, Undo, care, growing, Finish, hatching and changing snails. After each, every cell, planned mark and repeat, and Undo's count and whether it's disabled, matched a separate model.
- All 256 tables, grazing and with mixed care, in tanks of 262 and 606 snails. Every repeat in the catalog matched the model. In the larger tank, the catalog opened in 2.5 seconds, and a press of care or Undo took under half a second.
- Double taps on Hatch and on Clear plan's dialog, odd text for a day, and the largest and smallest wallpaper cells, slid and mirrored.
- Undo at 320, 360, 390 and 1280 wide, where the shell holds still, and with the planned spiral showing.
- Two windows that plan and undo the same day, and a full store, which the page warns of.

## 2027-01-08, second review, at 840c996

This one looked where the first didn't: at families, breeding, the catalog's table, the keyboard and the browser's own ways of stopping a page. One new bug was found, and it loses no work. The code hasn't changed since the first review, so its bug is still open. Everything here was seen in the built page, in Chromium. Cells count from 0.

### Bug: shells of slanting bars are named Lace

**Input.** In a new tank, do either of these, with no care but grazing:

- Cross Tamsin and Coralie, lay eggs until one has table 166 or 180, hatch it, and press Finish. It went wrong for 3 of 20 such eggs. One had table 166, with cells 24, 30, 32, 55, 66 and 71 on in its first row.
- Do the same with Moss and Barnaby, and table 41 or 107. It went wrong for 10 of 10, which took 32 clutches to find. One had table 107, with cells 11 and 67 on.

The smallest case, put in a saved tank, is table 166 or 180 with cells 10 and 12 on.

**Right answer.** Slanting bars. README.md says "A lip that slips sideways as a whole is Slanting bars, even if its ground blinks." The shell of table 166 is nothing but straight, parallel, slanting lines on a bare ground. From day 4 to day 360, each row is the row of four days before, moved four cells, in all 72 cells. The shell of table 107 is one broad slanting bar on a blinking ground, and slips in the same way from day 7 on. The owner has said that families are the catalog's only goal (the ticket in 53992bd).

**What it did.** The forecast, the finished shell and the catalog say Lace, which the page explains as "Restless, with no room for a tent". The repeat beside it is right. With cells 10 and 11 on, or 10 and 13, the same two tables are named Slanting bars.

**How often.** Of 768 shells, three for each table, 14 slipped as a whole and were named Lace. They had tables 41, 97, 107, 121, 166 and 180. Three more, of tables 82 and 167, slipped 16 cells in 16 rows and were named Triangles, which an owner might fairly want.

### For the owner to decide

- **Opening a second window doesn't pause the first.** README.md says that turning to another window pauses the snail. With Pip growing, I opened a new window, which took the focus. Pip went from day 171 to day 195 while I watched it there, and stopped only at my first click. Those days can't be taken back.
- **"Breed from" drops the eggs without asking.** Hatch an egg, Finish it, and press "Breed from Winkle". Winkle's twin can't be hatched after that, even if its parents are chosen again. A reload does the same. README.md names both, but the page warns of neither.
- **Selecting the Day field's text can change the day.** With 200 typed, I dragged leftward across it and let go over the unrolled shell. The field then said 142.

### What else I tried, and found right

- 1,050 eggs, and 35 hatchlings bred from one another, with releases in between. Every entry was its named parent's or a true mutation. Where the parents agreed, 10.4% mutated, and where they differed, 49% came from the mother. Each hatchling had its egg's preview, looks and parents.
- 420 cells, printed and forecast, pointed at with the mouse. The words for each matched a separate model.
- Stripes and Bands in those 768 shells, against README.md's rule of 54 cells. The only ones named otherwise were 15 that blink, and were named Slanting bars.
- The catalog's search, paging and five sorts, with 261 shells. A search matches each word by itself, so "every 8 rows" also finds other repeats that have an 8 in their line.
- Killing the browser during Grow, which lost two days at Brisk, and just after a release. Killing only the page's process, quitting, going away and Back, and a frozen window beside a live one lost nothing. With storage blocked, the page warns and carries on.
- A double tap on Release, with "Let it go" appearing under the finger, releases nothing.
- Pause and 15 quick chills on a phone's screen, with the CPU slowed 6 times and 157 snails. The order of the Tab key, the memory used by 50 seconds of Spin, and a downloaded PNG, pixel for pixel.
