import widgets/tooltips

import ./views/comparison { Comparison }
import ./views/prompts { Introduction, OutletPrompt }
import ./views/toolbar { Toolbar }
import ./state/bench
import ./views/inspector { Inspector }
import ./views/masthead { Masthead }
import ./views/tables { Outlets, Ponds }
import ./state/polder
import ./views/map { PolderMap }
import ./views/player { Player }

view Page() {
  <div class="page">
    <Masthead/>
    <main>
      <section class="board" aria-label="Map">
        <Toolbar/>
        <PolderMap/>
        if polder.study is some(study) { <Player study={study}/> }
      </section>
      <div class="panels">
        if polder.study is some(study) {
          if bench.selected is some(cell) {
            <Inspector study={study} cell={cell}/>
          } else if not polder.has_earthworks {
            <Introduction/>
          }

          if polder.has_earthworks { <Comparison study={study}/> }
          <Ponds study={study}/>
          <Outlets study={study}/>
        } else {
          <OutletPrompt/>
        }
      </div>
    </main>
    <tooltips.Tooltips/>
  </div>
}
