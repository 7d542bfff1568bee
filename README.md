# Where the Polder Fills

A web page that steps the priority-flood method inward from a polder's outlets. It shows each
hollow, the height at which it spills, and the cell that sets that height, which it calls the gap.
It has no server, and the heights stay in the browser.

It's written in Stet, whose pages are experimental. It has only been tried in Chromium.

    stet run --watch    # serves the page, and needs Node 22.15 or later
    stet release        # writes the site to site/dist

## Using it

1. **Paste heights** from a spreadsheet, a CSV file or an Esri ASCII raster, or choose one of the
   three invented examples. Click the outlets with the **Outlet** tool.
2. **Play** the search, step through it, or drag the timeline.
3. With **Inspect**, click a pond to rewind to its gap, and to see its way out from the side.
   If the gap is tied, the inspector says so, and one button lowers all the tied cells.
4. **Lower** or **raise** a cell. The search replays, and a panel compares pond volumes and drained
   areas with those of the ground as it was pasted, or as it was last kept as the baseline.
5. Add the pipes that a survey can't see with the **Culvert** tool, or with **Paste culverts**.
   Remove one in the table of culverts, to see what it would flood if it were blocked.
6. If a survey's noise buries the ponds that matter, use **Hide puddles**, above the table of ponds.

Changes to the polder can be undone, and results downloaded as CSV. **Your polders** brings back one
that you worked on earlier. Press `?` for the keys.

## The rules, and what's proved

These are proved for every grid that has an outlet, with any culverts. The two ends of a culvert
count as neighbors in all of them. A cell's *level* is the height of the water on it once every
hollow is full, or of its ground if it's dry. The files are in site/src/rules.

| Rule | Where |
|-|-|
| The search ends without a panic, and takes every cell once, from the lowest level to the highest. | flood.stet, `Flood` |
| At each step, the frontier is the outlets and the neighbors of taken cells, less the cells that have been taken. | flood.stet, `stage_at`, and ../drawing/scene.stet |
| Each step takes a cell on that frontier, and none there has a lower level. | flood.stet, `each_step_takes_the_lowest` |
| Every cell's arrows lead to an outlet, from neighbor to neighbor, without passing a cell twice. | flood.stet, `route` |
| No level is below the ground. | flood.stet, `Flood` |
| Each level is the lowest from which water can reach an outlet. No ground along the arrows is higher, and every other way out has ground that's at least as high. | flood.stet, `route` and `no_way_out_is_lower` |
| Each outlet is listed once, its area is the number of cells whose arrows end there, and the areas add up to exactly the whole grid. | outcome.stet, `Outcome` |
| Every wet cell is in just one pond, and no dry cell is in any. A pond stands at the height of its gap, which its arrows pass through, and its volume is the sum of its depths. | outcome.stet, `Outcome`, and `route` |
| The ponds' volumes add up to all the water, and their areas to all the wet cells, counting any hidden puddles. | outcome.stet, `Outcome` |
| The pond that's found for a cell is the one that covers it, or whose gap it is. | outcome.stet, `pond_of` |
| A pond's cells are taken in the steps straight after its gap. | ponds.stet, `fills_straight_after_its_gap` |
| A gap's ties are exactly the other cells along its arrows whose ground is at the same height. None of them is under water. | ties.stet, `tied_with` |
| Lowering a gap and its ties by 1 cm lowers its whole pond by exactly 1 cm. A deeper cut may gain less than was dug, since other ground can become the gap. | ties.stet, `lowering_together_lowers_the_pond` |
| Lowering a tied gap alone, by any amount, leaves its pond's level as it was. | ties.stet, `lowering_alone_leaves_the_pond` |
| "What changed" compares the baseline's ground and culverts with the present ones, using the same outlets. | study.stet, `Study.of` |
| With the same culverts, lowering cells never raises a level, and lets none fall by more than the deepest cut. A pond's volume can still grow, since a dug cell can hold water. | study.stet, `lowering_never_raises_a_level` |
| Adding culverts never raises a level, even if cells are lowered too. | study.stet, `adding_culverts_never_raises_a_level` |
| A culvert between two of the grid's cells is refused exactly when its ends are one cell or touch, or it would be the 201st. Adding or removing one leaves the others. | culverts.stet, `add` and `remove` |
| The order in which culverts were added changes no answer. | culverts.stet, `order_of_adding_is_forgotten` |
| Each culvert has one row, with the number of cells whose arrows go through it from From to To. None go the other way. An unused one has its ends in reading order, and the rows go by area, From and To. | flows.stet, `find` |
| Ponds are compared in groups, and each is in just one. A row of "What changed" has one group's volumes. "New", "drained", "smaller" and "larger" never contradict them. | families.stet, and study.stet, `Study` and `pond_changes` |
| With **Hide puddles** off, those rows add up to the change in all the water. With it on, the rows that are shown may not. | study.stet, `Study`, and puddles.stet, `shown_changes` |
| A row is hidden exactly when all of its ponds, before and after, are puddles. | puddles.stet, `shown_changes` |
| An outlet gets a row exactly when its area has changed, with its own area before and after. Those changes add up to zero. | study.stet, `area_changes` |
| The cells that are now dry are those that had water and have none. | study.stet, `dried_cells` |
| The list behind the table of ponds and its download has every pond that's deeper than **Hide puddles**, once, and no other. With Off it has them all. Pins are chosen from the same ponds. | puddles.stet, `shown_listing` and `shown_ponds`, and study.stet, `Study` |
| At each step, the map's water is on the cells of those ponds that the search has reached, and on no other. At the end, no water that's deeper than the choice is missing. | ../drawing/scene.stet |

**The proofs stop** at the results, in cells and centimeters. None covers what the page draws or
writes from them, or what a click or a key does. Only the search and following the arrows are proved
to finish without a panic. The other rules say that an answer is right if there is one.

The rest is only tested:

- Reading pasted text, and the downloads, including that the ground pastes back as the same grid,
  and the culverts as the same culverts. So is refusing a name that's outside the grid.
- Turning cells and centimeters into hectares and cubic meters. Those figures are rounded, so a
  column may differ from its total in the last digit.
- Which earlier ponds are grouped with which later ones, their names, and which word a row gets.
  A plain model works those out again for generated earthworks. That the rows fit their panel is
  tested at four widths of window.
- The order of a gap's ties, and that the inspector's button digs just those cells and the gap.
- Which of two frontier cells at one level goes first, and the order in which far ends are reached.
- The counts of culverts added and removed, and that a polder with no culverts gets the answers
  that it did before there were any.
- Which ponds get a pin, and that the timeline's pins don't overlap, at 14 widths of window. One
  part is proved, in ../drawing/spacing.stet: given the pins' sizes, places and order, a pin is
  left out exactly when it would overlap an earlier one that's kept.
- That each choice of **Hide puddles** means the depth on its label, is remembered, keeps the step
  and leaves nothing to undo, and that a click on a puddle doesn't rewind.
- The tools, Undo and saving, which follow a plain model through random edits.
- That two tabs, used at random, push no polder off **Your polders** without naming it first, on the
  page itself unless the step is in the list's menu or the paste dialog. These parts are proved, in
  shelf.stet:
  - Adding a polder drops only the last of 20, and removing one drops no other.
  - Opening or changing a polder lists it, and drops no other but those marked as next to go. It
    drops none if the check behind the page's warning finds room.
  - A change keeps the earlier state if it's told that another tab has that open. Otherwise a change
    to a listed polder doesn't make the list longer.

  Which polders get that mark, what the page passes to the check, and that it doesn't warn
  needlessly, are only tested.
- Finding out what other tabs have open. Three tabs are used at random, and test/open_tabs.py closes,
  freezes and leaves real ones.
- That the step, the selected cell and a culvert's first end stay within the polder. That's checked
  after each event of a page test, and not in the released page.
- That a click acts on the highlighted cell, on screens scaled from 100 to 200%.
- That the map stays put, in five sizes of window, scrolled or not. Page tests have no scroll bars,
  so test/steady_map.py drives Chromium itself, which takes Python 3.
- The replay, the rewind, and all that the page draws and says. Page tests compare that with an
  example worked out by hand. On some rough polders they also read back the map at every step, the
  inspector at every cell, and each table, and compare them with the proved results. They see which
  class a shape has, but not the color that the style sheets give it.

A saved polder's sizes, heights and culverts are checked at run time, as it's read, and one that's
wrong gives way to an example. The page then says so, as it does if **Your polders** can't be read.

As a check on the claims themselves, generated terrains are also flooded by two plain methods.

## Other rules and limits

- A grid has up to 64 × 64 square cells, and each needs a height. One with "no data" is refused,
  and so is a file or a paste of over 1 MB. A hole has to equal the raster's "no data" value, so with
  `-99.9` there, `-99.900001525878906` is read as a deep pit.
- A spreadsheet's empty first and last rows, and its empty last column, are dropped. The cells' names
  may then differ from the sheet's.
- The paste dialog keeps its unit from one paste to the next. After a file is refused, it keeps the
  heights that it had, and still offers them.
- Heights are rounded to centimeters. The dialog shows what it has read before you accept it.
- In `1,5 2,5` and in `"1,5","2,5"` the commas in the numbers are decimal. With no spaces or quotes,
  commas separate cells, even in a lone column of `1,5`. The dialog doesn't ask, so only its preview
  shows that. `1,5, 2,5` could be either, and is refused.
- A mark for thousands isn't read. In meters `1.150` has three decimals, and in centimeters it's
  refused, unless other heights show that the point is decimal.
- Where a raster's header has both `ncols` and `nrows`, the heights fill those rows in order,
  wherever the lines break. Too few or too many are refused. Otherwise each line is a row. Commas
  are read as above, so a raster with one height on each line needs decimal points.
- Equal `dx` and `dy` act as `cellsize`, which has to be from 0.1 to 10000 m. If they differ from
  each other or from a `cellsize`, or one is missing, the raster is refused.
- Water leaves only at outlets, and never over the grid's edge. An outlet takes all that reaches
  its cell, at that cell's height. There's no rainfall or soil, and no pump has a capacity.
- Water passes diagonally between cells, unless **Diagonal flow** is off.
- Among frontier cells at one level, wet ones go first, and then the one that has waited longest.
  So a hollow with two equal gaps belongs to the first that's found. Ties can move an area from one
  outlet to another, but never change a level. Land that could drain two ways isn't marked.
- A pond is all the water that one gap holds back, even if it lies on two sides of that gap, or at
  both ends of a culvert.
- A gap is *tied* with every other cell along its arrows, the outlet included, whose ground is
  exactly as high. Another pond may lie between them. The inspector names the first five, and counts
  the rest. Lowering them together with the gap is one change, and the **Lower** tool digs one cell.
  The table of ponds marks a tied gap, and the map and the Ponds download have all of its ties.
- The baseline's ponds are numbered from the largest, and keep their numbers through earthworks.
  Pieces of pond 2 are 2a and 2b. Pieces and new ponds go by size, so their names can swap.
- A row of "What changed" with more than three numbers gives the three lowest, and counts the rest,
  as in "1 + 2 + 3 + 12 more". Puddles count, hidden or not. A name wraps to leave the figures in
  sight, in a window from 390 px wide.
- "Keep as the baseline" replaces the survey, and only Undo brings it back. To keep it, download
  the ground first, while it has no earthworks.
- A change of outlets or of diagonal flow applies to both sides of the comparison.
- The comparison leaves a pond out only if it has the same level, volume and cells as before. One
  that stays a single pond of the same volume is "reshaped", as are ponds that both split and merge.
- Downloads have commas between cells, and decimal points. With **Dutch separators**, in the CSV
  menu, they all have semicolons and decimal commas, and the lines of a lone column end in a
  semicolon. That switch is off at first, and the browser remembers it.
- "Ground, with earthworks" is in meters, and pastes back as the same grid, with either separators
  and in any shape.
- The page opens on the polder that was used last, in any tab. **Your polders** has the last 20 that
  were pasted or changed, each as it was left. There's no way to delete one. One damaged polder
  empties the list.
- A polder that one tab has open takes one place, however often it's changed. If another tab has it
  open too, a change makes two of it, and both stay even if Undo makes them alike. A tab that's
  asleep counts. So does one that was killed, until it's reloaded, which can leave a spare copy. One
  that opened while the browser's storage was full may not.
- If Back returns to a page whose polder has left the list, it's listed again. If the list is full,
  the page says so instead, and a change puts it back.
- While that list is full, its menu and the paste dialog name the polder that goes next, and opening
  that one keeps it. The polder that's open in a tab always gets a place. So if another tab has
  pushed it out, it counts as one more, and two may be named.
- The same warning is along the window's bottom while a change, Undo or Redo would push a polder off.
  A change does that to a full list if the open polder is an example, is open in another tab too, or
  isn't listed. Undo or Redo does if it goes to a polder that's no longer listed. The dialog for
  culverts then has the warning too.
- The map keeps its place and size when a cell is selected or changed, and when panels or warnings
  come and go. So there's always room for a scroll bar, a long name above the map is cut short, and
  a page that's scrolled down doesn't get shorter until it's back at the top.
- A click acts on the cell that's highlighted. If the map scrolls under a resting pointer, or
  **Heights** enlarges it, the highlight goes to the cell that's now there.
- With **Heights** on, a large map scrolls. It follows only the arrow keys, so a rewind can end on a
  gap that's out of sight.
- Undo goes back 200 steps, and not past a reload.
- The areas in one table all have as many decimals as any of them needs.
- The ten largest ponds that are shown can have a pin on the timeline. One is left out if it would
  overlap the pin of a pond with more water, or come within a few pixels of it, so a wider window
  may show more. A pin that's left out hides no other. A route's side view has ten pins at most,
  for its largest ponds, and they may overlap.

## Culverts

- A culvert joins two cells, its ends, at any distance. Water passes between them either way, as
  between neighbors, whether or not **Diagonal flow** is on. It has no height or capacity, and does
  nothing to the cells that it passes under. An end may be an outlet, or the end of other culverts.
- The search reaches a cell's ordinary neighbors first, and then the far ends of its culverts, in
  reading order. So the order in which culverts were added changes no answer.
- An end outside the grid is refused, as are ends that are one cell or that touch, even at a corner,
  and a 201st culvert. A pair that's already there is skipped, even when there are 200.
- With the tool, Escape, another tool or another polder drops the first end, even if Undo brought
  that polder. It stays after a second end is refused, so that another can be chosen.
- A pasted list has two cell names on each line, in either case, with spaces, a tab, a comma or a
  semicolon between them. It's one change, and one bad line refuses it all. Further columns are
  ignored, and so are blank lines and any that begin with `from` and `to`, though they count in a
  line's number. An empty column isn't passed over, so `E6,,E8` is refused.
- Culverts are earthworks. The baseline has its own, which "Restore the ground" brings back and
  "Keep as the baseline" replaces. Both sets are saved. Newly pasted heights, the examples and
  polders that were saved earlier have none.
- The map shows a culvert's direction from the step at which its From end gets its arrow. The side
  view of a route has an upright bar between a culvert's ends, and the timeline has none.
- The table of culverts is there while the polder has any. From is the end whose arrow goes through
  the culvert, and Drains is the area of all cells whose arrows do, From included. One that no arrow
  uses is "unused", and has its ends in reading order. With no outlet, they all are. The largest
  area comes first, and equal ones go in reading order of From, then To.
- The Culverts download has the same rows, with an area of 0 for one that's unused. It pastes back
  as the same culverts, with either separators.

## Puddles

- **Hide puddles** is Off, 2, 5, 10 or 20 cm. A puddle is a pond whose deepest cell is no deeper than
  that, whatever its area or volume. With Off there are none. Any other pond is shown whole, with
  the name and the figures that it has with Off, so the numbers may skip.
- The choice is Off at first. The browser remembers it, for every polder and every tab. Changing it
  keeps the step that's shown, and leaves nothing to undo.
- The map has no water, outline, gap or ties for a puddle, even while one of its cells is selected.
  The timeline and the side view still draw its water, but give it no pin. Puddles don't count
  among the largest ponds, whose pins get numbers.
- A puddle has no row in the table of ponds, which says how many are hidden, or in the Ponds download.
- "What changed" leaves a row out only if all of its ponds, before and after, are puddles. So a pond
  that's dug down to a puddle keeps its row, as does a puddle that deepens or merges into a pond.
- With **Inspect**, choosing one of a puddle's cells selects it, and doesn't rewind.
- Hiding changes no result. The totals, the legend, "Now dry", the other downloads, the readout and
  the line for each step still include puddles. So does the inspector, which says that one is hidden.

## The code

In site/src, rules/ has the method and its claims, drawing/ and words/ turn results into paths and
text, state/ has the polder and the replay, and views/ has the markup. The scripts in test/ try the
built page in Chromium.

The page uses Stet's look, data tables, dialogs, menus, toasts, tooltips, shortcuts, icons, file
button and undo history. It leaves out two parts that might fit. extra/zoomable takes double clicks
and the arrow keys, which the map needs for digging and for its cursor, so **Heights** enlarges a
big map instead. extra/panes would add little, since the map sizes itself to the window.
