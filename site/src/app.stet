import widgets/toasts
import widgets/tooltips

import ./state/bench
import ./state/coming_and_going  // It has only tasks, which start with the page.
import ./state/next_to_go
import ./state/polder
import ./views/captions { Legend, MapTitle }
import ./views/columns { Columns }
import ./views/comparison { Comparison }
import ./views/culvert_paste { CulvertDialog }
import ./views/inspector { Inspector }
import ./views/keys { Help }
import ./views/map { PolderMap }
import ./views/masthead { Masthead }
import ./views/paste { PasteDialog }
import ./views/player { Player }
import ./views/prompts { Introduction, NextToGo, OutletPrompt }
import ./views/tables { CulvertTable, OutletTable, PondTable }
import ./views/toolbar { Toolbar }
import ./state/results

view Page() {
  <div
    class="page"
    on.keydown={keys.press(event)}
    on.paste={
      if not event.in_text_field and not event.text.is_blank() {
        paste.show_with(event.text)
        event.prevent_default()
      }
    }
  >
    <Masthead/>
    <Columns>
      view board() {
        <section class="board" aria-label="Map">
          <Toolbar/>
          <MapTitle/>
          <PolderMap/>
          <Legend/>
          if results.study is some(study) { <Player study={study}/> }
        </section>
      }
      <Panels/>
    </Columns>
    <div class="notice" role="status">
      <NextToGo plans={next_to_go.for_edit}/>
    </div>
    if paste.is_open { <PasteDialog/> }
    if culvert_paste.is_open { <CulvertDialog/> }
    if keys.is_help_open { <Help/> }
    <toasts.ToastList/>
    <tooltips.Tooltips/>
  </div>
}

view Panels() {
  <div class="panels">
    if results.study is some(study) {
      if bench.selected is some(cell) {
        <Inspector study={study} cell={cell}/>
      } else if not polder.has_earthworks {
        <Introduction/>
      }

      if polder.has_earthworks { <Comparison study={study}/> }
      <PondTable study={study}/>
      <OutletTable study={study}/>
    } else {
      <OutletPrompt/>
    }

    if polder.has_culverts { <CulvertTable/> }
  </div>
}
