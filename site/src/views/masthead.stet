import browser
import icons { Icon }
import storage
import widgets/menus

import ../examples/examples { Example }
import ../rules/plan { Plan }
import ../state/bench
import ../state/display
import ../state/next_to_go
import ../state/polder
import ../state/your_polders
import ../words/sheets { Separators, Sheet }
import ./buttons { IconButton }
import ./culvert_paste
import ./keys
import ./paste
import ./prompts { NextToGo }
import ../state/results

pub view Masthead() {
  <header class="masthead">
    <img src="/icon.svg" alt="" width="44" height="44"/>
    <hgroup>
      <h1>"Where the Polder Fills"</h1>
      <p>"Work inward from the outlets to find each hollow, and the gap that it spills through."</p>
    </hgroup>
    <div class="row">
      <OwnMenu/>
      <ExampleMenu/>
      <button on.click={paste.show()}><Icon name={icons.clipboard_paste}/>"Paste heights"</button>
      <button on.click={culvert_paste.show()}><Icon name={icons.cylinder}/>"Paste culverts"</button>
      <DownloadMenu/>
      <IconButton label="Help" on.click={keys.show_help()}><Icon name={icons.info}/></IconButton>
    </div>
  </header>
}

view OwnMenu() {
  <menus.Menu disabled={your_polders.shelf.plans.is_empty()}>
    view label() { "Your polders" <Icon name={icons.chevron_down}/> }
    <NextToGo plans={next_to_go.for_new_polder}/>
    for place, plan in your_polders.shelf.plans key place {
      <menus.MenuItem on.click={bench.open(plan)}>
        <span class="choice">{plan.name}<small class="muted">{summary_of(plan)}</small></span>
        if next_to_go.for_new_polder.has(plan) {
          <span class="badge warning end">"goes next"</span>
        }
      </menus.MenuItem>
    }
  </menus.Menu>
}

fn summary_of(plan: Plan) -> Text {
  grid = plan.baseline.grid
  outlets = plan.baseline.is_outlet.count(is_outlet => is_outlet).with_noun("outlet", "outlets")
  count = plan.culverts.list.size
  culverts = if count == 0 { "" } else { ", {count.with_noun("culvert", "culverts")}" }
  "{grid.columns} × {grid.rows} cells, {plan.changed_cells().size} changed, {outlets}{culverts}"
}

view ExampleMenu() {
  <menus.Menu>
    view label() { "Examples" <Icon name={icons.chevron_down}/> }
    for example in Example.all {
      <menus.MenuItem aria-label={example.title} on.click={bench.open(example.plan())}>
        <span class="choice">{example.title}<small class="muted">{example.summary}</small></span>
      </menus.MenuItem>
    }
  </menus.Menu>
}

live is_dutch = storage.slot("dutch_separators", false)

view DownloadMenu() {
  <menus.Menu disabled={results.study is none}>
    view label() { <Icon name={icons.download}/> "CSV" }
    for sheet in Sheet.all {
      <menus.MenuItem on.click={download(sheet)}>{sheet.label}</menus.MenuItem>
    }
    <hr/>
    <menus.CheckboxItem checked={@is_dutch.value} on.click={@is_dutch.set(not @is_dutch.value)}>
      "Dutch separators"
      <span class="menu-switch end" aria-hidden="true"></span>
    </menus.CheckboxItem>
  </menus.Menu>
}

fn download(sheet: Sheet) {
  study = results.study else return
  separators: Separators = if @is_dutch.value { :dutch } else { :english }
  text = sheet.write(study, polder.scale, separators, display.puddle_depth)
  Files.download(File([text], "{polder.plan.name} {sheet.name}.csv"))
}
