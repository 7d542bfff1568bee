# Reviews

## 2027-01-08, at b57b14a

I drove the built page in Chromium, and changed no code. No level, volume or area came out wrong.

- **Against a separate model:** 504 states of 36 random polders, with earthworks, culverts, diagonal
  flow and each choice of puddles. The tables, the Ponds download, the water, frontier and pins at a
  random step, "What changed" and the rewind all agreed.
- **At 64 × 64:** noisy, checkered, flat, winding and extreme ground, with 200 culverts, and a full
  list of such polders. No action took a second. The timeline's pins didn't overlap at 73 widths of
  window, from 280 to 3840 px.
- **Also:** some 85 odd pastes and files, two tabs, reloads, a damaged save, keys in dialogs and
  menus, and hiding puddles or undoing during a replay.

### Bugs, worst first

1. **A polder that's open in one tab is lost when a second tab changes it.**
   - Input: in tab A, paste `0 0.50 0.20 0.90 0.40` with 10 m cells, mark A1, and lower B1 and D1 by
     10 cm. Open tab B, which shows the same polder, and press "Restore the ground" there, to see
     before and after side by side. Close B, and reload A.
   - Right: A's earthworks are still in **Your polders**. README.md says "The polder that's open in
     a tab always gets a place", even "if another tab has changed it".
   - Seen: after B's change, A still shows "20 m³ less water", but its list has only the polder with
     "0 changed". After the reload the earthworks are gone, with no warning and nothing to undo.
     Digging in B takes A's version off the list too. It came back when A was changed again.

2. **When many ponds merge, "What changed" pushes all its figures out of sight.**
   - Input: paste this with 10 m cells, mark A1, set A1's ground to 2 m, and choose 5 cm.

         0 0.10 0.09 0.20 0.19 0.30 0.29 0.40 0.39 0.50 0.49 0.60 0.59 0.70 0.69 0.80 0.79 0.90 0.89 1.00 0.99 1.10 1.09 1.20 1.19 1.30 1.29 1.40 1.39 1.50 1.49

   - Right: the row's volumes, 15 m³ and 3,615 m³, can be read beside its name. Comparing them is
     what SPEC.md asks of the panel.
   - Seen: at 1440 × 900 the table shows only "1 + 2 + 3 + …", which names every hidden puddle.
     Before, After and Change are past the panel's edge. On a noisy 64 × 64 polder like the
     ticket's, raising the outlet by 25 cm gave a name of over 1,000 characters. The figures were
     right, but 6,800 px of sideways scrolling away.

3. **A route's side view stops at ten pins, and can leave out the selected pond's.**
   - Input: paste the same strip, mark A1, and with Off click AE1 with Inspect.
   - Right: pins 1 to 15. README.md says "The side view of a route keeps all of its pins", and
     gives the limit of ten only for the timeline.
   - Seen: under "Pond 15 spills at AD1" it has pins 1 to 10, and none for that gap.

### For the owner to decide

README.md names or allows most of these. I tried each, and each could hurt someone.

- **One click on an example can delete a polder.** With 20 in the list, open Two hollows and lower a
  cell. The oldest polder goes, and Undo doesn't bring it back. Only the list's menu and the paste
  dialog warn of it, and neither is open then. Should the page say so as it happens?
- **One damaged polder empties the whole list.** The page says so, but the sound ones can't be
  reached from it.
- **Some pastes are misread, and only the preview shows it.** Should they be refused or queried?
  - A Dutch column of `-1,20`, `-0,40` and `-1,30` is read as 2 × 3 cells, up to 40 m high.
  - The dialog stays on Centimeters after a paste in that unit. "Ground, with earthworks" then
    pastes back 100 times too flat: `0.00,0.50,0.20` is read as from 0.00 to 0.01 m.
  - A spreadsheet's empty first row, or empty last column, is dropped, though an empty row in the
    middle is refused. Without its first row, the cells' names are one off from the sheet's.
  - With `NODATA_value -99.9`, a hole written as the 32-bit `-99.900001525878906` is a 100 m pit.
- **Land that could drain two ways isn't marked.** `0 0.5 0.1 0.1 0.1 0.5 0`, with an outlet at each
  end, is symmetric. Yet A1 drains 500 m² and G1 200 m², and nothing says that it's a toss-up.
- **Pins on a route's side view still overlap.** On a noisy 64 × 64 polder, pond 15's lay over pond
  2's. Should they give way as the timeline's do?

## 2027-01-08, at bdd7a33

A second review, of what the first left out. I drove the released page in Chromium with the
pointer, and changed no code. Again no level, volume or area came out wrong. The first review's
three bugs have had no fix.

- **The pointer:** some 3,000 clicks on the map, compared with the readout, on screens scaled to
  100, 125, 150 and 200%. Also repeated clicks on one spot, in five sizes of window.
- **Against a separate model:** the four grid downloads of 24 random polders, with either
  separators, and lowering each of their 57 gaps, alone and with any ties. All agreed.
- **Also:** 3,000 random clicks and keys during replays, without a panic. Sorting, and paging as a
  table shrinks. Keys after the focus is lost, a save from before culverts, full storage, and Back
  to a tab after another has saved. A phone's width, dark mode, odd names, and 40 more pastes and files.

### Bugs, worst first

1. **The first click moves the map, so the next one on that spot digs another cell.**
   - Input: use a 1440 × 900 window whose scroll bars take up room, as is usual on Windows. Open
     Kreekrugpolder, and choose Lower. With nothing selected, point at the middle of AI18, pond 3's
     gap, and click three times without moving.
   - Right: AI18 is 30 cm lower, and no other cell has changed. Clicking again is how the tool digs
     deeper.
   - Seen: AI18 is 10 cm lower, and AJ18 is 20 cm lower. After the first click the page has a
     scroll bar, and the map is 7.5 px further left, while the readout still says AI18. At 64 × 64
     that's about a whole cell, and the same happened there at 1920 × 993. It didn't in a window
     that already scrolled.

2. **On a scaled screen, a click can change the cell beside the one that's highlighted.**
   - Input: start Chromium with `--force-device-scale-factor=2`, with a page of 1440 × 900. In
     Reigerpolder, choose Lower, and point just inside the top of P9, at (507, 386.5). The
     highlight is on P9, pond 1's gap, and the readout says "P9: ground −1.55 m". Click.
   - Right: P9 is lowered, since that's the cell that the page says is under the pointer.
   - Seen: P8 is lowered. On a 64 × 64 polder, about one click in ten at random places went to the
     cell above the highlighted one, or to its left: 31 of 250 at 125%, 28 at 150% and 21 at 200%.
     On Kreekrugpolder it was one in twenty, and at 100% none. I saw it with Inspect and Raise too.

### For the owner to decide

- **"Keep as the baseline" can lose the survey for good.** Paste `0 0.5 0.2`, mark A1, lower B1,
  press that button, and reload. The pasted 0.50 m is then nowhere, and the dug ground passes for
  the survey. The button is beside "Restore the ground", and doesn't ask. Should the survey be kept?
- **With Heights on, a rewind can end on a gap that's out of sight.** In Kreekrugpolder, turn Heights
  on, and click pond 3 in the table. The map stays at its top left corner, far from AI18. Its rulers
  also scroll away with it. Should it follow the selection, as it does for the arrow keys?
- **A refused file leaves the one before it ready to use.** Open a good file, and then one of over
  1 MB or in UTF-16. There's a warning, but the preview and "Use these heights" still offer the
  first file, and nothing says whose heights they are. Should the field be emptied?
- **A spreadsheet's empty last row is dropped too,** as the first review found of its first row.
  With semicolons or commas in place of tabs, the same row is refused.
