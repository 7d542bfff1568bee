# Where the Polder Fills

This web page is for staff at a water authority who want to know where water stands in a polder, an
area of low land inside dikes, and what holds it there. You paste a grid of ground heights and mark
the outlets. The page shows each hollow, the height at which it spills, and the one cell that sets
that height. You can then try lowering that cell, or adding a culvert, and see how much water goes.

It has no server, and the heights stay in your browser. It's written in Stet, whose pages are
experimental, and it has only been tried in Chromium.

## Starting it

You need Stet, and Node 22.15 or later. Run this in the project's folder, and open the address that
it prints.

    stet run --watch

To put the page on a site, run `stet release`, which writes its files to site/dist.

## An example

1. Press **Paste heights**, and paste these, which are in meters. Set the cell width to 10, and
   press **Use these heights**.

       0.90 0.90 0.90 0.90 0.90
       0.00 0.50 0.20 0.10 0.90
       0.90 0.90 0.90 0.90 0.90

2. The page asks where the water leaves. Click A2, the first cell of the second row, to make it the
   outlet. The search plays, and a pond of 70 m³ fills C2 and D2.
3. Choose **Inspect**, and click the pond. The search rewinds to step 2 of 15, and the inspector, a
   panel beside the map, says "Pond 1 spills at B2". So B2, at 0.50 m, is the pond's gap.
4. Press **Lower 10 cm** in the inspector. The search plays again, on the new ground.
5. Read the panel **What changed**. It says "1 cell, 10 m³ dug" and "20 m³ less water", and its
   table shows that pond 1 has gone from 70 m³ to 50 m³.

**Examples** has three invented polders to try next, and **Your polders** brings back one that you
worked on earlier. You can undo any change, and download the results from **CSV**. Press `?` for the
keys.

## How it works

The page uses the priority-flood method, which searches inward from the outlets. You can play the
search, step through it, or drag the timeline under the map.

- An **outlet** is a cell where water leaves, such as a pumping station or a sluice.
- The **frontier** starts as the outlets. Each step takes its lowest cell, and adds that cell's new
  neighbors. One that's lower is in a hollow, and is raised to that cell's level.
- A cell's **level** is the height of the water on it once every hollow is full, or of its ground if
  it's dry.
- Each new neighbor gets an **arrow**, which points at the cell that it was reached from. Following
  a cell's arrows gives its **route**, the way that its water leaves.
- A **gap** is the dry cell over which a hollow spills, and a **pond** is all the water that one gap
  holds back.
- A **culvert** is a pipe between two cells, which a survey of heights can't see.
- **Earthworks** are your changes to heights and culverts. They're compared with the **baseline**,
  which is the polder as it was pasted, or as you last kept it.

## Rules that always hold

### What's proved

These are proved for every grid that has an outlet, with any culverts. The two ends of a culvert
count as neighbors in all of them. The files are in site/src/rules, unless a folder is given.

| The search | Where |
|-|-|
| Every cell's arrows lead to an outlet, from neighbor to neighbor, without passing a cell twice. | flood.stet, `Flood.route` |
| No level is below the ground. | flood.stet, `Flood` |
| Each level is the lowest from which water can reach an outlet. No ground along the arrows is higher, and every other way out has ground that's at least as high. | flood.stet, `Flood.route` and `no_way_out_is_lower` |
| Each outlet is listed once, its area is the number of cells whose arrows end there, and the areas add up to exactly the whole grid. | outcome.stet, `Outcome` |
| The search ends without a panic, and takes every cell once, from the lowest level to the highest. | flood.stet, `Flood` and `Flood.of` |
| At each step, the frontier is the outlets and the neighbors of taken cells, less the cells that have been taken. | flood.stet, `Flood.stage_at`, and drawing/scene.stet, `Scene.at` |
| Each step takes a cell on that frontier, and none there has a lower level. | flood.stet, `each_step_takes_the_lowest` |

| Ponds and gaps | Where |
|-|-|
| Every wet cell is in just one pond, and no dry cell is in any. A pond stands at the height of its gap, which its arrows pass through, and its volume is the sum of its depths. | outcome.stet, `Outcome`, and flood.stet, `Flood.route` |
| The ponds' volumes add up to all the water, and their areas to all the wet cells, counting any hidden puddles. | outcome.stet, `Outcome` |
| The pond that's found for a cell is the one that covers it, or whose gap it is. | outcome.stet, `Outcome.pond_of` |
| A pond's cells are taken in the steps straight after its gap. | ponds.stet, `fills_straight_after_its_gap` |
| A gap is *tied* with exactly the other cells along its arrows whose ground is at the same height. None of them is under water. | ties.stet, `tied_with` |
| Lowering a gap and its ties by 1 cm lowers its whole pond by exactly 1 cm. A deeper cut may gain less than was dug, since other ground can become the gap. | ties.stet, `lowering_together_lowers_the_pond` |
| Lowering a tied gap alone, by any amount, leaves its pond's level as it was. | ties.stet, `lowering_alone_leaves_the_pond` |

| Earthworks | Where |
|-|-|
| "What changed" compares the baseline's ground and culverts with the present ones, using the same outlets and the same choice of diagonal flow. | study.stet, `Study.of` |
| With the same culverts, lowering cells never raises a level, and lets none fall by more than the deepest cut. A pond's volume can still grow, since a dug cell can hold water. | earthworks.stet, `lowering_never_raises_a_level` |
| Adding culverts never raises a level, even if cells are lowered too. | earthworks.stet, `adding_culverts_never_raises_a_level` |
| Ponds are compared in groups, and each is in just one. A row of "What changed" has one group's volumes. "New", "drained", "smaller" and "larger" never contradict them. | families.stet, `find`, pond_changes.stet, `find`, and study.stet, `Study` |
| With **Hide puddles** off, those rows add up to the change in all the water. With it on, the rows that are shown may not. | study.stet, `Study`, and puddles.stet, `shown_changes` |
| An outlet gets a row exactly when its area has changed, with its own area before and after. Those changes add up to zero. | area_changes.stet, `find` |
| The cells that are now dry are those that had water and have none. | study.stet, `Study.dried_cells` |

| Culverts | Where |
|-|-|
| A culvert between two of the grid's cells is refused exactly when its ends are one cell or touch, even at a corner, or it would be the 201st. Adding or removing one leaves the others. | culverts.stet, `Culverts.add` and `Culverts.remove` |
| The order in which culverts were added changes no answer. | culverts.stet, `order_of_adding_is_forgotten` |
| Each culvert has one row, with the number of cells whose arrows go through it from From to To. None go the other way. An unused one has its ends in reading order. The largest area comes first, and equal ones go in reading order of From, then To. | flows.stet, `find` |

| Hidden puddles | Where |
|-|-|
| The list behind the table of ponds and its download has every pond that's deeper than **Hide puddles**, once, and no other. With Off it has them all. Pins are chosen from the same ponds. | puddles.stet, `shown_listing` and `shown_ponds`, and study.stet, `Study` |
| A row of "What changed" is hidden exactly when all of its ponds, before and after, are puddles. | puddles.stet, `shown_changes` |
| At each step, the map's water is on the cells of the shown ponds that the search has reached, and on no other. At the end, no water that's deeper than the choice is missing. | drawing/scene.stet, `Scene.at` |

| Your polders, and the timeline | Where |
|-|-|
| Adding a polder to the list drops only the last of 20, and removing one drops no other. | shelf.stet, `Shelf.add` and `Shelf.remove` |
| Opening or changing a polder lists it, and drops no other but those marked as next to go. It drops none if the check behind the page's warning finds room. | shelf.stet, `Shelf.move_on` and `Shelf.revise` |
| A change keeps the earlier state if it's told that another tab has that open. Otherwise a change to a listed polder doesn't make the list longer. | shelf.stet, `Shelf.revise` |
| Given the pins' sizes, places and order, a pin is left off the timeline exactly when it would overlap an earlier one that's kept. | drawing/spacing.stet, `clear_places` |

**The proofs stop at the results,** in cells and centimeters. None covers what the page draws or
writes from them, or what a click or a key does. Only the search and following the arrows are proved
to finish without a panic. The other rules say that an answer is right if there is one.

### What's only tested

These rules have to hold too, but they aren't proved.

- **No polder is pushed off Your polders without being named first.** Two and three tabs are used at
  random, and test/open_tabs.py closes, freezes and leaves real ones. That covers which polders are
  marked as next to go, what the page passes to the proved check, that it doesn't warn needlessly,
  and finding out what other tabs have open.
- **A click acts on the cell that's highlighted.** That's tested on screens scaled from 100 to 200%.
- **The map keeps its place and size** when a cell is selected or changed, and when panels or
  warnings come and go. test/steady_map.py tries five sizes of window, scrolled or not.
- **Downloads paste back.** With either separators, the ground pastes back as the same grid, in any
  shape, and the culverts as the same culverts.
- **The step, the selected cell and a culvert's first end stay within the polder.** That's checked
  after each event of a page test, and not in the released page.
- **The page draws and says what the search found.** Page tests compare it with an example that's
  worked out by hand. On some rough polders they also read back the map at every step, the inspector
  at every cell, and each table, and compare them with the proved results. They see which class a
  shape has, but not the color that the style sheets give it.

The rules in the next section are only tested too, except where a table above has them. So are
turning cells into hectares and cubic meters, the order of a gap's ties, and the counts of culverts
added and removed. A plain model checks how ponds are grouped and named, and which word a row gets.
Another follows the tools, Undo and saving through random edits. The layout of "What changed" is
tried at four widths of window, and the timeline's pins at 14. As a check on the claims themselves,
generated terrains are also flooded by two plain methods.

## Other rules and limits

### Pasting heights

- Heights can come from a spreadsheet, a CSV file or an Esri ASCII raster. A grid has up to 64 × 64
  square cells, and a file or a paste of over 1 MB is refused.
- Each cell needs a height, so one with "no data" is refused. A hole has to equal the raster's "no
  data" value, so with `-99.9` there, `-99.900001525878906` is read as a deep pit.
- Heights are rounded to centimeters. The dialog shows what it has read before you accept it.
- The dialog keeps its unit from one paste to the next. After a file is refused, it keeps the
  heights that it had, and still offers them.
- A spreadsheet's empty first and last rows, and its empty last column, are dropped. The cells'
  names may then differ from the sheet's.
- In `1,5 2,5` and in `"1,5","2,5"` the commas in the numbers are decimal. With no spaces or quotes,
  commas separate cells, even in a lone column of `1,5`. The dialog doesn't ask, so only its preview
  shows that. `1,5, 2,5` could be either, and is refused.
- A mark for thousands isn't read. In meters `1.150` has three decimals, and in centimeters it's
  refused, unless other heights show that the point is decimal.
- Where a raster's header has both `ncols` and `nrows`, the heights fill those rows in order,
  wherever the lines break. Too few or too many are refused. Otherwise each line is a row. Commas
  are read as above, so a raster with one height on each line needs decimal points.
- Equal `dx` and `dy` act as `cellsize`, which has to be from 0.1 to 10000 m. If they differ from
  each other or from a `cellsize`, or one is missing, the raster is refused.

### Where the water goes

- Water leaves only at outlets, and never over the grid's edge. An outlet takes all that reaches its
  cell, at that cell's height. There's no rainfall or soil, and no pump has a capacity.
- Water passes diagonally between cells, unless **Diagonal flow** is off.
- Among frontier cells at one level, wet ones go first, and then the one that has waited longest. So
  a hollow with two equal gaps belongs to the first that's found. That order can move an area from
  one outlet to another, but never changes a level. Land that could drain two ways isn't marked.
- The water behind one gap is one pond, even if it lies on two sides of that gap, or at both ends of
  a culvert.
- A gap can be tied with its outlet, or with a cell beyond another pond. The inspector names the
  first five ties, and counts the rest. Its button lowers them all with the gap, as one change,
  while the **Lower** tool digs one cell. The table of ponds marks a tied gap, and the map and the
  Ponds download have all of its ties.

### Earthworks and "What changed"

- **Lower** and **Raise** change the cell that you click, and the search replays. Undo goes back 200
  steps, and not past a reload.
- **Restore the ground** brings back the baseline's heights and culverts. **Keep as the baseline**
  replaces both, and only Undo brings the earlier ones back. To keep the heights that you pasted,
  download the ground while it has no earthworks.
- A change of outlets or of diagonal flow applies to both sides of the comparison.
- The baseline's ponds are numbered from the largest, and keep their numbers through earthworks.
  Pieces of pond 2 are 2a and 2b. Pieces and new ponds go by size, so their names can swap.
- The comparison leaves a pond out only if it has the same level, volume and cells as before. One
  that stays a single pond of the same volume is "reshaped", as are ponds that both split and merge.
- A row with more than three numbers gives the three lowest, and counts the rest, as in
  "1 + 2 + 3 + 12 more". Puddles count, hidden or not. A name wraps to leave the figures in sight,
  in a window from 390 px wide.

### Culverts

- Add culverts with the **Culvert** tool, or with **Paste culverts**. Remove one in the table of
  culverts, to see what it would flood if it were blocked. Newly pasted heights and the examples
  have none, and nor do polders that were saved before the page had culverts.
- A culvert joins two cells, its ends, at any distance. Water passes between them either way,
  whether or not **Diagonal flow** is on. It has no height or capacity, and does nothing to the
  cells that it passes under. An end may be an outlet, or the end of other culverts.
- The search reaches a cell's ordinary neighbors first, and then the far ends of its culverts, in
  reading order.
- An end outside the grid is refused. A pair that's already there is skipped, even when the polder
  has the most that it can, which is 200.
- The tool's first end is dropped by Escape, another tool or another polder, even if Undo brought
  that polder. It stays after a second end is refused, so that another can be chosen.
- A pasted list has two cell names on each line, in either case, with spaces, a tab, a comma or a
  semicolon between them. It's one change, and one bad line refuses it all. Further columns are
  ignored, and so are blank lines and any that begin with `from` and `to`, though they count in a
  line's number. An empty column isn't passed over, so `E6,,E8` is refused.
- The map shows a culvert's direction from the step at which its From end gets its arrow. A route's
  side view has an upright bar between a culvert's ends, and the timeline has none.
- The table of culverts is there while the polder has any. From is the end whose arrow goes through
  the culvert, and Drains is the area of all cells whose arrows do, From included. One that no arrow
  uses is "unused", and with no outlet they all are. The Culverts download has the same rows, with
  an area of 0 for one that's unused.

### Puddles

- If noise in the heights buries the ponds that matter, use **Hide puddles**, above the table of
  ponds. It's Off, 2, 5, 10 or 20 cm. A puddle is a pond whose deepest cell is no deeper than that,
  whatever its area or volume. Any other pond is shown whole, with the name and the figures that it
  has with Off, so the numbers may skip.
- The choice is Off at first. The browser remembers it, for every polder and every tab. Changing it
  keeps the step that's shown, and leaves nothing to undo.
- The map has no water, outline, gap or ties for a puddle, even while one of its cells is selected,
  and a click on it with **Inspect** selects the cell without rewinding. The timeline and the side
  view still draw its water, but give it no pin. Puddles don't count among the largest ponds, whose
  pins get numbers.
- A puddle has no row in the table of ponds, which says how many are hidden, or in the Ponds
  download. In "What changed", a pond that's dug down to a puddle keeps its row, as does a puddle
  that deepens or merges into a pond.
- Hiding changes no result. The totals, the legend, "Now dry", the other downloads, the readout and
  the line for each step still include puddles. So does the inspector, which says that one is
  hidden.

### The map and the timeline

- So that the map stays put, there's always room for a scroll bar, a long name above the map is cut
  short, and a page that's scrolled down doesn't get shorter until it's back at the top.
- If the map scrolls under a resting pointer, or **Heights** enlarges it, the highlight goes to the
  cell that's now there.
- With **Heights** on, a large map scrolls. It follows only the arrow keys, so a rewind can end on a
  gap that's out of sight.
- The ten largest ponds that are shown can have a pin on the timeline. One is left out if it would
  overlap the pin of a pond with more water, or come within a few pixels of it, so a wider window
  may show more. A pin that's left out hides no other.
- The inspector draws the selected cell's route from the side. That view has ten pins at most, for
  its largest ponds, and they may overlap.

### Tables and downloads

- Figures are rounded, so a column may differ from its total in the last digit. The areas in one
  table all have as many decimals as any of them needs.
- Downloads have commas between cells, and decimal points. "Ground, with earthworks" is in meters.
- With **Dutch separators**, in the CSV menu, they all have semicolons and decimal commas, and the
  lines of a lone column end in a semicolon. That switch is off at first, and the browser remembers
  it.

### Saving, and Your polders

- The page opens on the polder that was used last, in any tab. **Your polders** has the last 20 that
  were pasted or changed, each as it was left, with its baseline and its earthworks. There's no way
  to delete one.
- A saved polder's sizes, heights and culverts are checked as it's read. If the last one used is
  damaged, the page opens an example. One damaged polder in the list empties the list. The page says
  so in either case.
- A polder takes one place, however often it's changed, unless another tab has it open too. A change
  then makes two of it, and both stay even if Undo makes them alike. A tab that's asleep counts. So
  does one that was killed, until it's reloaded, which can leave a spare copy. One that opened while
  the browser's storage was full may not.
- The open polder always gets a place. If it has left the list, a change puts it back. So does
  returning to its page with Back, unless the list is full, in which case the page says so.
- A full list names the polder that goes next, and opening that one keeps it. It can name two, if
  the open polder needs a place too. That warning is in the list's menu and the dialog for heights.
  It's also along the window's bottom, and in the dialog for culverts, while a change, Undo or Redo
  would push a polder off. A change does that if the open polder is an example, is open in another
  tab too, or isn't listed. Undo or Redo does if it goes to a polder that's no longer listed.

## The code

| Folder | What it has |
|-|-|
| site/src/rules | The method, the readers of pasted text, and their claims and tests |
| site/src/drawing, site/src/words | The results as paths and as text |
| site/src/state | The open polder, its results, the tools, the replay and saving |
| site/src/views | The markup |
| site/src/page_tests | A file of tests for each feature of the page, and their helpers |
| test | Scripts that drive the built page, for real tabs and scroll bars |

To check a change, run `stet prove --thorough`, and then `stet test --thorough --scripts`. The tests
need Chromium, and the scripts need Python 3. site/src/app.tests follows the example above.

The page uses Stet's look, data tables, dialogs, menus, toasts, tooltips, shortcuts, icons, file
button and undo history. It leaves out two parts that might fit. extra/zoomable takes double clicks
and the arrow keys, which the map needs for digging and for its cursor, so **Heights** enlarges a
big map instead. extra/panes would add little, since the map sizes itself to the window.
