# Where the Polder Fills

A web page that steps the priority-flood method inward from a polder's outlets. It shows each
hollow, the height at which it spills, and the cell that sets that height, which it calls the gap.
It has no server, and the heights stay in the browser.

It's written in Stet, whose pages are experimental. It has only been tried in Chromium.

    stet run --watch    # serves the page, and needs Node 22.15 or later
    stet release        # writes the site to site/dist

## Using it

1. **Paste heights** from a spreadsheet, a CSV file or an Esri ASCII raster, or choose one of the
   three invented examples. Click the outlets with the **Outlet** tool.
2. **Play** the search, step through it, or drag the timeline.
3. With **Inspect**, click a pond to rewind to its gap, and to see its way out from the side.
4. **Lower** or **raise** a cell. The search replays, and a panel compares pond volumes and drained
   areas with those of the ground as it was pasted, or as it was last kept as the baseline.

Changes to the polder can be undone, and results downloaded as CSV. Press `?` for the keys.

## The rules, and what's proved

These are proved for every grid that has an outlet. The files are in site/src/rules.

| Rule | Where |
|-|-|
| The search ends without a panic, and takes every cell once, from the lowest level to the highest. | flood.stet, `Flood` |
| Every cell's arrows lead to an outlet, from neighbor to neighbor, without passing a cell twice. | flood.stet, `route` |
| No filled level is below the ground. | flood.stet, `Flood` |
| Each filled level is the lowest from which water can reach an outlet. No ground along the arrows is higher, and every other way out has ground that's at least as high. | flood.stet, `route` and `no_way_out_is_lower` |
| Each outlet's area is the number of cells whose arrows end there, and the areas add up to exactly the whole grid. | catchments.stet |
| Every wet cell is in just one pond. A pond stands at the height of its gap, which its arrows pass through, and its volume is the sum of its depths. | ponds.stet, and `route` |
| The two floods that are compared are those of the ground before and after, with the same outlets. Grouping their ponds for the comparison keeps both total volumes. | study.stet, families.stet |

The rest is only tested:

- Reading pasted text, saving, and the downloads.
- Turning cells and centimeters into hectares and cubic meters. Those figures are rounded, so a
  column may differ from its total in the last digit.
- Sorting and naming the ponds, matching earlier ones with later ones, and the comparison's rows.
- That lowering a cell never raises a level.
- The frontier that's shown at each step, the rewind, and all that the page draws and says. Page
  tests compare that with an example worked out by hand.

As a check on the claims themselves, generated terrains are also flooded by a second, plain method.

## What it decides where the brief is silent

- A grid has up to 64 × 64 square cells, and each needs a height. One with "no data" is refused.
- Heights are rounded to centimeters. In `1,5 2,5` the commas are decimal, and in a lone column of
  `1,5` they separate cells. The dialog shows what it has read before you accept it.
- Water leaves only at outlets, and never over the grid's edge. An outlet takes all that reaches
  its cell, at that cell's height. There's no rainfall, soil, culvert or pump capacity.
- Water passes diagonally between cells, unless **Diagonal flow** is off.
- Among frontier cells at one level, wet ones go first, and then the one that has waited longest.
  So a hollow with two equal gaps belongs to the first that's found. Ties can move an area from one
  outlet to another, but never change a level.
- A pond is all the water that one gap holds back, even if it lies on two sides of that gap.
- Ponds are numbered from the largest, and keep their numbers through earthworks. Pieces of pond 2
  are 2a and 2b. A change of outlets or of diagonal flow applies to both sides of the comparison.
- The browser keeps the polder that was changed last. Tabs that are open don't affect each other.

## The code

In site/src, rules/ has the method and its claims, drawing/ and words/ turn results into paths and
text, state/ has the polder and the replay, and views/ has the markup.

The page uses Stet's look, data tables, dialogs, menus, tooltips, shortcuts, icons, file button and
undo history. It leaves out two parts that might fit. extra/zoomable takes double clicks and the
arrow keys, which the map needs for digging and for its cursor, so **Heights** enlarges a big map
instead. extra/panes would add little, since the map sizes itself to the window.
