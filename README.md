# One Row of Shell

Breed sea snails that print their shells one row a day. It's a web page that draws on 2D canvases, written in Stet. Stet's pages are experimental, and this one has been tried only in Chromium.

    stet run --watch        # serves it, with Node 22.15 or later
    stet test --scripts     # runs the tests, some of them in Chromium, with Python 3.11 or later
    stet prove              # proves the claims
    slow/real_browser.py    # tries two windows and a crash, in real time, which takes ten minutes

## How to use it

- **Tank.** Press Grow, and interrupt with a feast, a fast or a chill. Each takes a day, and a day can't be taken back. Point at a cell of the unrolled shell, or reach it with the arrow keys, to see why it's on or off and what care that day had. Drag the spiral, or use the arrow keys, to turn it.
- **Plan.** Each growing snail has its own plan, which gives one kind of care to every unprinted day, and starts as all grazing. Choose a day on the unrolled shell, by pointer, touch or the arrow keys, or type its number, and then plan its care. A press that began anywhere but on the shell chooses nothing when it ends there. The − and + buttons step to the exact day. The view goes back to the lip for each new row, and holds still while you plan, so press Show to see a day that's out of sight. Planning pauses the snail and prints nothing, as does choosing an unprinted day, and a printed day can't be planned. Clear plan asks first. Grow follows the plan, and Finish follows it to day 360 at once. A care button replaces the plan for the next day alone.
- **Routines** fill the plan with one care, on a first day and each interval after it, up to and including a last day. They replace what was planned for those days, skip printed ones, and say how many they planned. Days and intervals are whole numbers from 1 to 360. Anything else, or a first day after the last, is refused in words.
- **Undo** takes back your last change to the plan of the snail on show, without asking, pauses it, and says how many days it gave different care. Planning a day, a routine and Clear plan are each one change, unless they left every day's care as it was. Each press goes one change further back, and there's no redo. Each window keeps its own list for each growing snail, until it's reloaded or closed. Undo touches only the days that the change altered. Of those, it leaves any that have since been printed, or that another window has left with other care, and says so. If that's all of them, the press changes 0 days, and the next goes further back. A day that another window has set back to the care that you gave it counts as yours.
- **The forecast** is the shaded part of the unrolled shell, below the lip, and shows the rest of the rows as the plan would print them. The page gives the family and repeat that the shell would have, and a switch shows its finished spiral. The catalog, the count of care, wallpaper and breeding go only by what's printed.
- **Marks** stand beside each feast, fast and chill, printed or planned. If a feast or a fast leaves its row just as grazing would, its mark is gray and struck through, and says that it changed nothing. It still counts as care. Marks that are under three days apart overlap, so point at a cell to read that day's care.
- **On a phone,** the unrolled shell and its controls come first, and the spiral is below them. The shell stays in sight while you scroll through the controls, if the window is at least 620 pixels high.
- **Breed.** Pick two grown snails, look over their six eggs, and hatch one. It waits at day 0 until you press Grow, Finish or a care button, and the pace stays as you last set it. Its plan is all grazing, even if it's a twin. Hatch its twin too, to see what different care does to the same table. While the window is open, a mother and father keep their eggs until you press Lay new eggs for them. The same two the other way round are another pair.
- **Catalog.** Finished shells are listed with their family and any repeat. There are seven families to find. Open a shell to unroll it as wallpaper, and download that as a PNG.

Your snails and their plans are saved in the browser, and outlast a crash. Eggs aren't saved, and each window has its own. A reload forgets them, as the Breed screen says, and a twin can't be hatched after that, or after new eggs for its parents. You can release any snail that you've bred, but the six wild ones stay.

**Days pass only for the snail on show, and only in one window.** Opening another window of this page, or switching to one, pauses it without a click or a key. Turning to anything else doesn't, unless the browser's storage is blocked, since the windows then can't hear each other, so leaving one pauses it. A browser doesn't tell a page that's already in sight when only its address bar gets the focus, so that pauses nothing.

**Only one window can save over any one tank.** A window that hasn't yet heard of another's save waits for it, and then acts on that tank. After three seconds it gives up, changes nothing and says so. So a day that a window has shown is never taken back, and nor is a hatching or a release, and a change to a plan is never lost to an older save.

That rests on the browser's locks, which leaves these limits. A site on plain http has no locks, unless it's on localhost, so there two windows that save at nearly the same moment can still lose a change. So can a window that's still running an earlier release, which also drops every plan when it saves. A lock lasts for a minute or until its window is closed or reloaded, so it doesn't stop a window that hears of a save later than that. A crash can take the last moment's work, and if the browser won't save at all, the page says so and carries on until it's closed.

**Nothing is saved until the last saved tank has loaded.** After a crash, the page can show an older tank for a moment. A press in that moment waits, and then acts on the last saved tank. After three seconds it gives up, changes nothing and says so. Care or Finish also says so if its snail turns out to be grown or gone. If loading takes over 15 seconds, every change is refused until a reload. The limit is that a browser whose database fails outright as the page opens looks like one that has saved nothing there, so the page carries on from the tank that it shows.

## The rules

**1. Each row follows exactly from the row before, the inherited table and that day's care.** The lip is a ring of 72 cells. A cell and its two neighbors pick one of the table's eight entries, which says whether the cell below is on. Tables have Wolfram's numbers. Then the day's care applies:

| Care | The new row |
|-|-|
| Graze | is just what the table says. |
| Feast | also has its middle third on. |
| Fast | keeps only the first cell that the table turns on in each third. |
| Chill | has every ninth cell flipped, starting with the fifth. |

**2. Every table entry comes from a parent or is marked as a mutation.** A mutation is a value that neither parent has, so it can only happen where they agree, and there it does one time in ten. A wild snail carries the tables of two wild parents, so the rule holds for it too.

**3. The catalog names a pattern as repeating only after finding an actual repeat.** That's a stretch of at least 60 printed rows, holding the whole motif at least twice, cell for cell. The catalog names the longest, with the days that it covers. Of several as long, it takes the shortest period, and then the earliest. "No repeat found" is about the rows that were printed, and not those that might have followed.

**4. A snail prints exactly its forecast, cell for cell, however it's grown,** unless its plan is changed or it's given other care by hand.

**5. Planning never changes a printed row, or another snail,** and nor does Undo.

**6. A change that's undone straight away leaves the forecast just as it was, cell for cell.** What Undo does is saved like any other change to a plan.

**Families** are a judgment by eye. Each row has a vote, and the shell joins the family with the most. A few cells out of step don't hide Stripes or Bands, which go by three quarters of the lip. A row votes for Stripes if at least 54 of the 72 cells have held still for the last 12 rows, some on and some off, and for Bands if 54 have blinked in step. The limit is that a lip with more than 18 cells out of step is still called Checks, Lace or Triangles, while a pattern that keeps within 18, such as a saw edge, is outvoted.

**A lip that keeps slipping the same way as a whole is Slanting bars, if each step takes eight days or fewer,** even if its ground blinks. A row votes for that if all 72 cells have just taken the same step twice running, however far it is. A step one way and then back isn't slipping. The limit is that a slower lip gets whichever other family fits, and so does one whose care comes so often that most rows haven't two whole steps behind them.

## What's proved, and what's only tested

The proofs are in site/src/rules and site/src/paint. They cover what each action does to the tank that it's given. They don't cover the buttons, saving, a crash or two windows, so they don't show that your work is never lost.

**Proved:**

- **Rows.** A shell's first row is its egg's, and every cell of every later row keeps rule 1. A snail prints what its egg's preview showed, for as long as it only grazes. A table's number spells its entries.
- **Inheritance.** Every table keeps rule 2 against the parents' tables that it records. For a parent that's still in the tank, that record is its real table. An egg hatches only while both parents are there.
- **Breeding.** There are always two different grown snails to cross, and they're the two that you chose if both are there and grown. They lay six eggs, and the tank accepts any of them.
- **Plans.** A routine plans its care on just its own unprinted days, for just that snail, and counts them rightly. A day or a routine is accepted just when its numbers are in range and in order.
- **Undo.** A change that's undone straight away leaves every day's care, and every cell of the forecast, as it was. Undone later, it gives the old care back to just those unprinted days that still have the care that it gave them. Undo touches no other snail, and rightly counts the days that it changed. Each snail's list keeps its changes in order, and leaves out any that altered no day.
- **The forecast.** It begins with the printed rows, and a snail prints it cell for cell unless a day's care is changed. Only planning, Undo and care by hand can do that. The forecast names the repeat that the catalog would. A day's care is found to change nothing just when its row is what grazing would print, which is never so for a chill.
- **Actions.** Care gives just the next day to just that snail, and leaves its later days as they were planned. Growing gives it just the planned days. Hatching adds one snail, with an id that no other has had, and a plan that's all grazing. A release takes only that snail, and never a wild one. No action alters a snail's egg or a row that it has printed, and any that's added to the tank has to prove the same.
- **The catalog.** A listing gives a period and days on which that snail's rows really repeat, and no other repeat beats it in rule 3's order. It says "No repeat found" just when there's none.
- **Flat pictures.** A repeat's motif, tiled, gives the rows that were printed on the repeat's days. Each pixel of an unrolled shell or a wallpaper has the color of its own cell, however the wallpaper is sized, slid or mirrored.
- **Refusals.** The tank accepts any change of plan, or Undo, for a snail that's still there. It has room for 2^56 of those, and as many snails. The page can still refuse any action while another window is saving, or the saved tank is loading.
- **Panics.** There's none in choosing a pair, laying eggs, care, growing, hatching, a release, planning or Undo. The other proofs don't rule one out.

**Only tested:**

- **The controls:** that each button acts on the right snail, day and care, that only a press that began on the shell chooses a day there, and that typed text is read as the right number. That only Grow sets days passing, that a hatchling waits, and that planning, Undo and another window pause the snail. That Clear plan and Release ask first. Moving the focus between windows is only acted out, since the tests' browser has no screen.
- **The Undo button:** that the page records each change and undoes the right one, when the button is disabled, and what it says.
- **What's shown:** that the pictures and lists are those of the right snail, which rows are shaded, the words that explain a cell or a mark, where the view scrolls, the phone's layout and the PNG. That another window doesn't displace the snail on show.
- **Saving:** writing and reading the tank, a crash, and two windows at once. It's proved that each changed tank gets counts that it has never had before, and those name its lock. The compiler checks that actions save only through `saving.change_with`. That each one starts from the last save, and not from an older copy, is only tested, so a new action needs adding to sharing.tests and test/crash.py. The wait after a crash rests on the order in which Stet reads the browser's databases, which that script checks too.
- **Families,** including that the forecast and the catalog name the same one. They're tested on well-known tables, on drawn stripes, bands and checks with flaws, and on drawn lips that slip or wobble at every pace.
- **Breeding:** that each pair keeps its eggs, the odds of inheritance, that looks come from both parents, and that no two snails share a name.
- **The spiral.** Every form shows its newest rows without being turned, but only the part of them that faces you, so a hatchling whose few speckles are all on the far side can look blank. The spiral rounds off the corners of cells and hides some under later turns, so the unrolled shell is the exact picture.

**Checked as a saved tank is read.** The check is proved to pass every tank that the page can make. A tank is refused, with a warning, if:

- a table breaks rule 2, or a snail's record of a parent's table differs from that parent's;
- a snail names a parent that didn't hatch before it, or has more generations than there were snails before it;
- its ids repeat or are out of order;
- a plan has a day that's printed or is after day 360; or
- it doesn't begin with two grown wild snails.

A save that was edited by hand gets no harder check than that. It can have another diary, another table for a wild snail, or any table that fits for a parent that's not in the tank. It can also name a parent that isn't grown, or one snail as both parents. Hatching doesn't refuse those last two either, though the page never lays such an egg.

Rows are never saved, but are worked out again from the diary of each day's care. A tank from before there were plans opens with every plan all grazing. If an earlier release left a tank under its own key, that's used whenever there's no newer one that can be read, and it's never changed.

## The code

In site/src, rules/ has the rules, paint/ turns rows into pixels, and views/ has the markup. keeper.stet, planner.stet, nursery.stet and screens.stet hold the state, and saving.stet saves the tank, with the help of locks.stet and recovery.stet. The spiral is drawn by a small triangle rasterizer, which runs as Wasm.

The page uses Stet's look, icons, tabs, dialogs, toasts, tooltips, data table and gestures. It leaves out extra/zoomable, which pans a flat picture, since a drag here has to turn a solid, and the unrolled shell only scrolls. An inherited table is eight small diagrams with nothing to sort, so it isn't a data table.
