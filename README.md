# One Row of Shell

This is a game in which you breed sea snails for the patterns on their shells. Each snail prints one row of its shell a day, and a meal or a cold night can disturb that row and send new shapes down the shell. There are seven families of pattern to find.

The game is a web page, written in Stet. To play, you need Stet and Node 22.15 or later. Run this command in the project's folder, and open the address that it prints.

    stet run --watch

## How a shell grows

The **lip** is the growing edge of a shell. It's a ring of 72 cells, each of which is on (dark) or off (pale). Every day the lip prints a new row, until the snail is grown on day 360.

A snail inherits a **table**, which says how each row follows from the last. A cell and its two neighbors can be on or off in eight ways, and for each of those the table has an entry that says whether the cell below is on. A table goes by the number that its entries spell in binary, as in Wolfram's scheme.

Each day also has one kind of **care**. Grazing leaves the row to the table, while a feast, a fast or a chill can disturb it.

## Your first shell

A new tank has six wild snails. It opens on Pip, who has table 126 and is at day 150. You can see Pip's shell both as a spiral and unrolled.

1. **Give Pip a plan.** Type 160 in the Day field, and press Plan fast. The page says "Fast planned for day 160." Nothing has been printed yet, so Undo could still take that back.
2. **Read the forecast.** The shaded rows below the lip show what the plan would print. Above them, the page now says "Forecast: it would be Triangles, repeating every 56 rows, days 195 to 360." Without the fast, it had no repeat. Turn on As planned to see the finished spiral.
3. **Finish the shell.** Press Finish, which follows the plan to day 360 at once, where Grow would follow it a day at a time. The page says "Triangles" and "Repeats every 56 rows, days 195 to 360".
4. **Breed from it.** Press Breed from Pip. Pip is now the mother, Damson is the father, and their six eggs are shown below them. The eggs are random, so press Hatch on whichever you like. The tank shows Winkle at day 0, as "Generation 1, from Pip and Damson".
5. **Find it in the catalog.** Press Catalog. Pip is first among the finished shells, with the family and the repeat that were forecast. Winkle will join the list once it's grown.

Press Pip's name there to go back to its shell, which you can now unroll as wallpaper and download as a PNG. Drag the spiral to turn it, or point at a cell of the unrolled shell to see why it's on or off and what care its day had. The arrow keys do both of those too.

To see what different care does to the same table, go back to Breed and press Hatch a twin on Winkle's egg.

## What's proved, and what's only tested

The proofs cover what each action does to the tank that it's given. They don't cover the buttons, saving, a crash or two windows, so they don't show that your work is never lost. The numbers here are those of [the rules](#the-rules) below.

**These things are proved.**

- **Rows.** A shell's first row is its egg's, and every cell of every later row keeps rule 1. A snail prints what its egg's preview showed, for as long as it only grazes. A table's number spells its entries.
- **Inheritance.** Every table keeps rule 2 against the parents' tables that it records. For a parent that's still in the tank, that record is its real table. An egg hatches only while both parents are there.
- **Breeding.** There are always two different grown snails to cross, and they're the two that you chose if both are there and grown. They lay six eggs, and the tank accepts any of them.
- **The catalog.** Each listing keeps rule 3, and says "No repeat found" just when there's none.
- **The forecast.** It begins with the printed rows, keeps rule 4, and names the repeat that the catalog would. A day's care is found to change nothing just when its row is what grazing would print, which is never so for a chill.
- **Actions.** No action alters an egg or a printed row, and any that's added to the tank has to prove the same. Care, growing, planning and Undo touch no other snail. Care gives just the next day and leaves the later ones as they were planned, and growing gives just the planned days. Hatching adds one snail, with an id that no other has had and a plan that's all grazing. A release takes only its own snail, and never a wild one.
- **Plans.** A routine plans its care on just its own unprinted days, and counts them rightly. A day or a routine is accepted just when its numbers are in range and in order.
- **Undo.** Undoing a change alters just the days that rule 6 says, and counts them rightly. A change that's undone straight away leaves every day's care, and the forecast, as it was. Each snail's list keeps its changes in order, and leaves out any that altered no day.
- **Flat pictures.** A repeat's motif, tiled, gives the rows that were printed on the repeat's days. Each pixel of an unrolled shell or a wallpaper has the color of its own cell, however the wallpaper is sized, slid or mirrored.
- **Refusals.** The tank accepts any change of plan, or Undo, for a snail that's still there, though the page may refuse it by rule 9. The tank has room for 2^56 of those, and as many snails. The check on a saved tank passes every tank that the page can make.
- **Panics.** There's none in choosing a pair, laying eggs, care, growing, hatching, a release, planning or Undo. The other proofs don't rule one out.

**These things are only tested.**

- **The controls.** Tests check that each button acts on the right snail, day and care, which presses choose a day, that typed text is read as the right number, and that Clear plan and Release ask first. They also check that the page records each change for Undo and undoes the right one, when that button is disabled, and what it says.
- **Time.** Rule 7 is only tested. Moving the focus between windows is acted out, since the tests' browser has no screen.
- **Saving.** Rules 8 and 9 are only tested, along with writing and reading the tank.
- **Families.** Rule 10 is tested on well-known tables, on drawn stripes, bands and checks with flaws, and on drawn lips that slip or wobble at every pace. That the forecast and the catalog name the same family is only tested too.
- **Eggs and names.** Tests check that each pair keeps its eggs, the odds of inheritance, that looks come from both parents, and that no two snails share a name.
- **What's shown.** Tests check that the pictures and lists are those of the right snail, and that another window doesn't displace the snail on show. They also cover the spiral, which rows are shaded, the words that explain a cell or a mark, where the view scrolls, the phone's layout and the PNG.

## The rules

**1. Each row follows exactly from the row before, the inherited table and that day's care.** The table is applied first, and then the care.

| Care | The new row |
|-|-|
| Graze | is just what the table says. |
| Feast | also has its middle third on. |
| Fast | keeps only the first cell that the table turns on in each third. |
| Chill | has every ninth cell flipped, starting with the fifth. |

**2. Every table entry comes from a parent or is marked as a mutation.** A mutation is a value that neither parent has, so it can only happen where they agree, and there it does one time in ten. A wild snail carries the tables of two wild parents, so the rule holds for it too.

**3. The catalog names a pattern as repeating only after finding an actual repeat.** That's a stretch of at least 60 printed rows, holding the whole motif at least twice, cell for cell. The catalog names the longest, with the days that it covers. Of several as long, it takes the shortest period, and then the earliest. "No repeat found" is about the rows that were printed, and not those that might have followed.

**4. A snail prints exactly its forecast, cell for cell, however it's grown,** unless you change a day's care by planning, by Undo or by hand. Each growing snail has its own plan, which gives one kind of care to every unprinted day. It starts as all grazing, even for a twin. A care button prints the next day, in place of what was planned for that day alone.

**5. A day can't be taken back.** A printed day can't be planned, and planning and Undo never print a row, change one that's printed, or change another snail. The catalog, the count of care, wallpaper and breeding go only by what's printed.

**6. Undo takes back your last change to a plan.** It gives the old care back to just those days that the change altered, that are still unprinted, and that still have the care that the change gave them. So a change that's undone straight away leaves the forecast just as it was, cell for cell.

**7. Days pass only for the snail on show, and only in one window.** Only Grow sets them passing, so a hatchling waits at day 0 until you press Grow, Finish or a care button. The pace stays as you last set it. Planning, Undo and choosing an unprinted day all pause the snail, as does leaving it for another snail or screen. Opening another window of this page, or switching to one, pauses it without a click or a key. Turning to anything else doesn't.

**8. Your snails and their plans are saved in the browser, and outlast a crash.** What Undo does is saved like any other change to a plan.

**9. Every change starts from the last saved tank.** A press waits if its window hasn't yet heard of another's save, or still shows an older tank just after a crash. It then acts on that tank, and a care button or Finish says so if its snail turns out to be grown or gone. After three seconds of waiting it gives up, changes nothing and says so. So a day that a window has shown, a hatching, a release or a change to a plan is never lost to an older save, within [the limits](#the-limits-of-saving-and-windows) below.

**10. A shell joins the family that most of its rows vote for.** This is a judgment by eye. Each row votes by the first of these tests that fits it.

- It votes for **Slanting bars** if all 72 cells have just taken the same sideways step twice running, in eight days or fewer each time. The step can be of any length, and the ground may blink. A step one way and then back doesn't count.
- If it's all one color, it votes for **Plain** if it's the same as the row before, and otherwise for **Bands**.
- It votes for **Stripes** if it's the same as the row before.
- A few cells out of step don't hide bands or stripes. So it votes for **Bands** if at least 54 cells, which is three quarters of the lip, have blinked in step for the last 12 rows. It votes for **Stripes** if as many have held still for that long, some on and some off.
- It votes for **Checks** if it's the same as the row two days before.
- Otherwise it votes for **Triangles** if the shell has a triangle for every 12 rows, and for **Lace** if it hasn't.

## The fine print

### Using the page

- **Choosing a day.** Choose it on the unrolled shell, by pointer, touch or the arrow keys, or type its number. The − and + buttons step to the exact day. A press that began anywhere but on the shell chooses nothing when it ends there. The view goes back to the lip for each new row, and holds still while you plan, so press Show to see a day that's out of sight.
- **Routines.** A routine plans one care on a first day and each interval after it, up to and including a last day. It replaces what was planned for those days, skips printed ones, and says how many it planned. Days and intervals are whole numbers from 1 to 360. Anything else, or a first day after the last, is refused in words.
- **Undo.** It acts on the snail on show, without asking. Planning a day, a routine and Clear plan are each one change, unless they left every day's care as it was. Each press goes one change further back, even if it changes 0 days, and there's no redo. It says how many days it gave different care, and why it left any others. Each window keeps its own list for each growing snail, until it's reloaded or closed. A day that another window has set back to the care that you gave it counts as yours.
- **Marks.** A mark stands beside each feast, fast and chill, printed or planned. If a feast or a fast leaves its row just as grazing would, its mark is gray and struck through, and says that it changed nothing. It still counts as care. Marks that are under three days apart overlap, so point at a cell to read that day's care.
- **Eggs.** A mother and father keep their eggs until you press Lay new eggs for them, and the same two the other way round are another pair. Eggs aren't saved, so each window has its own, and a reload forgets them, as the Breed screen says. A twin can't be hatched once its egg has gone in either way.
- **Release.** You can release any snail that you've bred, but the six wild ones stay.
- **The catalog.** Its search matches each word by itself, so "every 8 rows" also finds other repeats that have an 8 in their line. With 600 snails, it takes about two seconds to open.
- **The spiral.** Every form shows its newest rows without being turned, but only the part of them that faces you, so a hatchling whose few speckles are all on the far side can look blank. The spiral rounds off the corners of cells and hides some under later turns, so the unrolled shell is the exact picture.
- **Phones.** The unrolled shell and its controls come first, and the spiral is below them. The shell stays in sight while you scroll through the controls, if the window is at least 620 pixels high.

### The limits of families

A lip with more than 18 cells out of step with its stripes or bands is still called Checks, Lace or Triangles, while a pattern that keeps within 18, such as a saw edge, is outvoted. A lip that takes over eight days for each step gets whichever other family fits. So does one whose care comes so often that most rows haven't two whole steps behind them.

### The limits of saving and windows

- Stet's pages are experimental, and this one has been tried only in Chromium.
- A crash can take the last moment's work, such as a couple of days at the Brisk pace.
- If the browser won't save at all, the page says so and carries on until it's closed. With storage blocked the windows can't hear each other, so leaving one for anything at all pauses its snail.
- A browser doesn't tell a page that's already in sight when only its address bar gets the focus, so that pauses nothing.
- Rule 9 rests on the browser's locks, which let only one window save over any one tank. A lock lasts for a minute, or until its window is closed or reloaded, so it doesn't stop a window that hears of a save later than that.
- A site on plain http has no locks, unless it's on localhost. There, two windows that save at nearly the same moment can lose a change without a word. So can a window that's still on a release from before there were plans. That one also drops every plan when it saves, with no warning, and Undo can't bring them back.
- If the saved tank takes over 15 seconds to load, every change is refused until a reload.
- A browser whose database fails outright as the page opens looks like one that has saved nothing there, so the page carries on from the tank that it shows.

### Reading a saved tank

Rows are never saved, but are worked out again from the diary of each day's care. A tank from before there were plans opens with every plan all grazing. If an earlier release left a tank under its own key, that's used whenever there's no newer one that can be read, and it's never changed.

A saved tank can't be read if it's damaged, or if:

- a table breaks rule 2, or a snail's record of a parent's table differs from that parent's;
- a snail names a parent that didn't hatch before it, or has more generations than there were snails before it;
- its ids repeat or are out of order;
- a plan has a day that's printed or is after day 360; or
- it doesn't begin with two grown wild snails.

The page then shows a warning, and opens the earlier release's tank or a new one. The first change saves that tank, and the warning goes. There's no way back from there: the unread text stays in the browser, but the page neither says so nor offers it.

A save that was edited by hand gets no harder check than that list. It can have another diary, another table for a wild snail, or any table that fits for a parent that's not in the tank. It can also name a parent that isn't grown, or one snail as both parents. Hatching doesn't refuse those last two either, though the page never lays such an egg.

## The code

    stet prove              # proves the claims
    stet test --scripts     # runs the tests, some of them in Chromium, with Python 3.11 or later
    slow/real_browser.py    # tries two windows and a crash, in real time, which takes ten minutes

In site/src, rules/ has the rules and paint/ turns rows into pixels, and the proofs are in those two. The markup is in views/, and draws on 2D canvases. The spiral is drawn by a small triangle rasterizer, which runs as Wasm. The page's state is in keeper.stet, planner.stet, nursery.stet and screens.stet, and windows.stet lets one window pause another.

The tank is saved by saving.stet, with the help of locks.stet and recovery.stet. It's proved that each changed tank gets counts that it has never had before, and those name its lock. The compiler checks that actions save only through `saving.change_with`. It doesn't check that each starts from the last save, so add any new action to `Deed` in two_windows/sharing.tests, and to test/crash.py. That script also checks the order in which Stet reads the browser's databases, on which the wait after a crash rests.

The page's tests are in site/src, in one file for each subject, and all those with a second window are in two_windows/. The scripts in test/ and slow/ drive a real browser, by way of test/chromium.py.

The page uses Stet's look, icons, tabs, dialogs, toasts, tooltips, data table and gestures. It leaves out extra/zoomable, which pans a flat picture, since a drag here has to turn a solid, and the unrolled shell only scrolls. An inherited table is eight small diagrams with nothing to sort, so it isn't a data table.
