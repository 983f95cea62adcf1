# Reviews

## 2027-01-08, at e26df42

One bug was found. It's in saving, and none was found in Undo. Everything here was seen in the built page, in Chromium.

### Bug: after a crash, an early press loses saved snails for good

**Input.**
1. In a new browser profile, open the page, press Chill for Pip, and wait 8 seconds.
2. Hatch egg 1 and Finish it, and then do the same with egg 2. The tank now has eight snails, with Winkle and Nerita.
3. Wait 20 seconds, and kill the browser's processes with SIGKILL, as slow/real_browser.py does.
4. Start the browser on that profile, open the page, and press Feast with the mouse as soon as it shows.

**Right answer.** The tank has all eight snails, and the feast is either kept or refused in words. README.md says that snails and plans outlast a crash, which can take only the last moment's work, and that a hatching is never taken back. These two did outlast it: a copy of the same profile, opened without that press, has all eight.

**What it did.** The page opened on the six snails of step 1, took the feast, and stayed at six. Winkle and Nerita were gone, without a warning, and a reload didn't bring them back. Finish does the same as Feast.

**How early.** The loss came in 17 runs, with presses up to 0.15 seconds after the first screen at full speed. With the CPU slowed 4 and 6 times, to stand for a phone, presses at 0.8 and 1.3 seconds still caused it. Later presses lost nothing.

**It can also go the other way.** With a script's `click()` in place of the mouse, the eight snails came back and the feast was lost. Pip showed day 152, and then went back to day 151, without a word.

### For the owner to decide

README.md names each of these gaps. They aren't counted as bugs, but each can cost someone work.

- **A window that's still on the release before plans wipes every plan.** I planned 18 fasts in this release, and pressed Graze in a window on 96994ef. All 18 went, with no warning, and Undo couldn't bring them back.
- **On plain http, two windows lose changes.** Of 40 presses of care, made in pairs at the same instant, 23 were kept, and nothing was said. One person is unlikely to press that fast.
- **A save that can't be read has no way back.** With the save cut short, the page warns and opens a new tank. The first press of care saves that one, and the warning goes. The old text stays in the browser, but the page neither says so nor offers it.
- **Undo can take another window's change.** Window A plans a fast on day 160. Window B changes it to a chill, and back to a fast. A's Undo removes the fast, and B's Undo then changes 0 days.

### What else I tried, and found right

- 510 random steps of planning, routines, Clear plan, Undo, care, growing, Finish, hatching and changing snails. After each, every cell, planned mark and repeat, and Undo's count and whether it's disabled, matched a separate model.
- All 256 tables, grazing and with mixed care, in tanks of 262 and 606 snails. Every repeat in the catalog matched the model. In the larger tank, the catalog opened in 2.5 seconds, and a press of care or Undo took under half a second.
- Double taps on Hatch and on Clear plan's dialog, odd text for a day, and the largest and smallest wallpaper cells, slid and mirrored.
- Undo at 320, 360, 390 and 1280 wide, where the shell holds still, and with the planned spiral showing.
- Two windows that plan and undo the same day, and a full store, which the page warns of.
