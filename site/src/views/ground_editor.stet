import icons { Icon }

import ../rules/grid { Cell }
import ../rules/pasted_heights { read_meters }
import ../state/bench
import ../state/polder
import ../words/units { bare_meters }

// Changes one cell's height, by a spadeful or to a number that's typed.
pub view GroundEditor(cell: Cell) {
  live height = polder.plan.ground[cell]

  // What's been typed and not yet set.
  var draft: Text? = none
  var is_refused = false

  task drop_draft {
    restart on cell, @height

    (@draft, @is_refused) = (none, false)
  }

  fn submit() {
    typed = read_meters(@draft else return)
    @is_refused = typed is none
    bench.set_height(cell, typed else return)
    @draft = none
  }

  <form class="ground-editor" on.submit={submit()}>
    <label for="ground">"Ground (m)"</label>
    <input
      id="ground"
      autocomplete="off"
      aria-invalid={@is_refused}
      value={@draft else bare_meters(@height)}
      on.input={@draft = value}
    />
    <button disabled={@draft is none}>"Set"</button>
    <button type="button" class="dig" on.click={bench.move_earth(cell, -bench.spadeful)}>
      <Icon name={icons.shovel}/>"Lower {bench.spadeful} cm"
    </button>
  </form>
  if @is_refused {
    <p class="danger" role="alert">"Give a height from −500 to 9000 m, such as −1.25."</p>
  }
}
