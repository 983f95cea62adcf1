# One Row of Shell

Breed sea snails that print their shells one row a day. It's a web page that draws on 2D canvases, written in Stet. Stet's pages are experimental, and this one has been tried only in Chromium.

    stet run --watch    # serves it, with Node 22.15 or later
    stet test           # runs the tests, some of them in Chromium
    stet prove          # proves the claims

## How to use it

- **Tank.** Press Grow, and interrupt with a feast, a fast or a chill. Each takes a day, and a day can't be taken back. Point at a cell of the unrolled shell to see why it's on or off. Drag the spiral, or use the arrow keys, to turn it.
- **Routines** give the same care on every 6th, 12th or other such day, to whichever snail is growing. Care that you give by hand replaces that day's routine. Finish runs the rest of the 360 days at once.
- **Breed.** Pick two grown snails, look over their six eggs, and hatch one. Hatch its twin too, to see what different care does to the same table.
- **Catalog.** Finished shells are listed with their family and any repeat. There are seven families to find. Open a shell to unroll it as wallpaper, and download that as a PNG.

Your snails are saved in the browser. Days pass only for the snail on show. You can release any that you've bred, but the six wild ones stay.

## The rules

**1. Each row follows exactly from the row before, the inherited table and that day's care.** The lip is a ring of 72 cells. A cell and its two neighbors pick one of the table's eight entries, which says whether the cell below is on. Tables have Wolfram's numbers. Then the day's care applies:

| Care | The new row |
|-|-|
| Graze | is just what the table says. |
| Feast | also has its middle third on. |
| Fast | keeps only the first cell that the table turns on in each third. |
| Chill | has every ninth cell flipped, starting with the fifth. |

**2. Every table entry comes from a parent or is marked as a mutation.** A mutation is a value that neither parent has, so it can only happen where they agree, and there it does one time in ten. A wild snail carries the tables of two wild parents, so the rule holds for it too.

**3. The catalog names a pattern as repeating only after finding an actual repeat.** That's a stretch of at least 60 printed rows, holding the whole motif at least twice, cell for cell. The catalog gives the days that it covers. "No repeat found" is about the rows that were printed, and not those that might have followed.

## What's proved, and what's only tested

These are proved, in site/src/rules:

- Every shell keeps rule 1, for every cell of every row after the one that it hatched with.
- Adding days to a diary leaves the care of its earlier days alone, and the same first row, table and care always print the same rows.
- Every table keeps rule 2, against the parents' tables that it records, and an egg records those of the two snails that were crossed. No entry that a parent has is marked as a mutation.
- A repeat that's found is real, and none is longer. The catalog's judgment gives a period just when the rows have a repeat, and otherwise its words are "No repeat found".

A saved tank is checked as it's read, and is refused if a table doesn't agree with the parents' tables that it records. Rows are never saved, but are worked out again from the diary.

The rest is only tested: that the buttons give the right care to the right snail, that the canvases and lists show that snail's data, the wording of a repeat, the odds of inheritance, saving, two tabs at once, and wallpaper. Families are a rough judgment by eye, tested on well-known tables. The spiral rounds off the corners of cells and hides some under later turns, so the unrolled shell is the exact picture.

## The code

In site/src, rules/ has the rules, paint/ turns rows into pixels, and views/ has the markup. keeper.stet, nursery.stet and screens.stet hold the state. The spiral is drawn by a small triangle rasterizer, which runs as Wasm.

The page uses Stet's look, icons, tabs, dialogs, toasts, tooltips, data table and gestures. It leaves out extra/zoomable, which pans a flat picture, since a drag here has to turn a solid. An inherited table is eight small diagrams with nothing to sort, so it isn't a data table.
