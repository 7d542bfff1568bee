// The dialog that takes a list of culverts.
import widgets/dialog

import ../rules/pasted_culverts { BadLine, Listed }
import ../state/bench
import ../state/next_to_go
import ../state/polder
import ./prompts { NextToGo }

// The text outlasts the dialog, so that closing it by accident loses nothing.
pub var is_open = false
var text = ""

pub fn show() { @is_open = true }

type Attempt = read(Listed) | refused(BadLine)

pub view CulvertDialog() {
  live attempt = Attempt.read(
    pasted_culverts.read(@text, polder.grid, polder.plan.culverts)
  ) catch line {
    Attempt.refused(line)
  }

  live is_ready = @attempt is :read(listed) and listed.pair_count > 0

  fn submit() {
    :read(listed) = @attempt else return
    bench.set_culverts(copy listed.culverts)
    (@is_open, @text) = (false, "")
  }

  <dialog.Dialog class="paste" aria-label="Paste a list of culverts" on.close={@is_open = false}>
    <form on.submit={submit()}>
      <h2>"Paste culverts"</h2>
      <label>
        "Ends, a line for each culvert"
        <textarea
          autofocus
          wrap="off"
          spellcheck="false"
          placeholder="E6 E8\nG13 K13"
          value={edit @text}
        ></textarea>
      </label>
      <div class="reading" role="status">
        match @attempt {
          :refused(line) => <p class="danger">"Line {line.number}: {line.reason}"</p>
          :read(listed) if listed.pair_count > 0 => <p>{describe(listed)}</p>
          :read(_) => <p class="muted">
            "Give two cell names on each line, with spaces, a tab, a comma or a semicolon between them. Further columns are ignored."
          </p>
        }
      </div>
      <NextToGo plans={next_to_go.for_edit}/>
      <footer>
        <button type="button" on.click={@is_open = false}>"Cancel"</button>
        <button class="primary" disabled={not @is_ready}>"Add these culverts"</button>
      </footer>
    </form>
  </dialog.Dialog>
}

fn describe(listed: Listed) -> Text {
  added = listed.culverts.list.size - polder.plan.culverts.list.size
  skipped = listed.pair_count - added
  adding = "{added.with_noun("culvert", "culverts")} to add."
  if skipped == 0 { return adding }
  "{adding} {skipped.with_noun("pair is", "pairs are")} already there, and will be skipped."
}
