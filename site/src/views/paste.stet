// The dialog that takes a new grid of heights.
import uploads
import widgets/dialog

import ../drawing/shapes { side }
import ../drawing/tints
import ../rules/grid { max_side }
import ../rules/plan { Plan }
import ../rules/pasted_heights { Problem, Reading, Unit }
import ../rules/terrain { CellWidth, Terrain }
import ../state/bench
import ../state/next_to_go
import ../words/units { meters }
import ./layers
import ./prompts { NextToGo }

// The largest grid has room for 240 bytes a cell. A whole survey tile would freeze the page.
const most_bytes = 1_000_000

// Why the latest file or paste didn't get as far as the field.
table Warning | message: Str {
  not_text    | "That file isn't plain text. Save it as CSV, and try again."
  too_long    | "That's far more than {max_side} × {max_side} heights. Cut out the polder, or use larger cells."
}

// These outlast the dialog, so that closing it by accident loses nothing.
pub var is_open = false
var heights = ""
var name = ""
var unit = Unit.meters
var typed_width = "25"
var warning: Warning? = none

type Attempt = read(Reading) | refused(Problem)

live attempt = Attempt.read(pasted_heights.read(@heights, @unit)) catch problem {
  Attempt.refused(problem)
}

live header_width: CellWidth? = if @attempt is :read(found) { found.cell_width } else { none }

live width = if @header_width is none {
  pasted_heights.read_cell_width(@typed_width)
} else {
  @header_width
}

pub fn show() { @is_open = true }

pub fn show_with(text: Str) {
  if text.size > most_bytes { @warning = :too_long } else { (@heights, @warning) = (text, none) }
  show()
}

action load(file: File) {
  restart if running

  if Files.size(file) > most_bytes {
    @warning = :too_long
  } else if await Files.read_text(file) is some(text) {
    (@heights, @warning) = (text, none)
  } else {
    @warning = :not_text
  }
}

fn submit() {
  (:read(found), some(cell_width)) = (@attempt, @width) else return
  bench.open(
    Plan(if @name.is_blank() { "Your polder" } else { @name.trim() }, found.terrain, cell_width)
  )
  (@is_open, @heights, @name, @warning) = (false, "", "", none)
}

pub view PasteDialog() {
  <dialog.Dialog class="paste" aria-label="Paste ground heights" on.close={@is_open = false}>
    <form on.submit={submit()}>
      <h2>"Paste ground heights"</h2>
      <label>
        "Heights, a line for each row"
        <textarea
          autofocus
          wrap="off"
          spellcheck="false"
          placeholder="-1,20  -0,40  -1,30\n-1,60  -0,30  -1,50"
          value={edit @heights}
          on.input={@warning = none}
          on.paste={
            if event.text.size > most_bytes {
              @warning = :too_long
              event.prevent_default()
            }
          }
        ></textarea>
      </label>
      <Verdict/>
      <FileField/>
      <Details/>
      <NextToGo plans={next_to_go.for_new_polder}/>
      <footer>
        <button type="button" on.click={@is_open = false}>"Cancel"</button>
        <button class="primary" disabled={@attempt is :refused(_) or @width is none}>
          "Use these heights"
        </button>
      </footer>
    </form>
  </dialog.Dialog>
}

view Verdict() {
  <div class="reading" role="status">
    match @attempt {
      :refused(:empty) => <p class="muted">
        "Copy them from a spreadsheet, a CSV file or an Esri ASCII raster, with north at the top. Decimal commas are fine."
      </p>
      :refused(problem) => <p class="danger">{problem.message()}</p>
      :read(found) => <Preview land={found.terrain}/>
    }
  </div>
}

view Preview(land: Terrain) {
  (columns, rows) = (land.grid.columns, land.grid.rows)

  <svg viewBox="0 0 {columns * side} {rows * side}" aria-hidden="true">
    <layers.Tiles land={land} limits={tints.ground_limits(land.ground)}/>
  </svg>
  <p>"{columns} × {rows} cells, from {meters(land.lowest())} to {meters(land.highest())}."</p>
}

view FileField() {
  <div class="row">
    <uploads.FileButton
      accept=".txt,.csv,.tsv,.asc"
      on.files={if value.first() is some(file) { load(file) }}
    >
      "Or open a file"
    </uploads.FileButton>
  </div>
  if @warning is some(warning) { <p class="danger" role="alert">{warning.message}</p> }
}

view Details() {
  <div class="details">
    <label>"Name" <input placeholder="Your polder" maxlength="60" value={edit @name}/></label>
    <label>
      "Heights are in"
      <select value={edit @unit}>
        for choice in Unit.all { <option value={choice.name}>{choice.label}</option> }
      </select>
    </label>
    <label>
      "Cell width (m)"
      if @header_width is some(given) {
        <input disabled value="{given}"/>
      } else {
        <input inputmode="decimal" aria-invalid={@width is none} value={edit @typed_width}/>
      }
    </label>
  </div>
  if @width is none {
    <p class="danger" role="alert">"Give a cell width from 0.1 to 10000 m."</p>
  }
}
