import icons { Icon }
import widgets/menus

import ./paste
import ../examples/examples { Example }
import ../state/bench

pub view Masthead() {
  <header class="masthead">
    <img src="/icon.svg" alt="" width="44" height="44"/>
    <hgroup>
      <h1>"Where the Polder Fills"</h1>
      <p>"Work inward from the outlets to find each hollow, and the gap that it spills through."</p>
    </hgroup>
    <div class="row">
      <ExampleMenu/>
      <button on.click={paste.show()}><Icon name={icons.clipboard_paste}/>"Paste heights"</button>
    </div>
  </header>
}

view ExampleMenu() {
  <menus.Menu>
    view label() { "Examples" <Icon name={icons.chevron_down}/> }
    for example in Example.all {
      <menus.MenuItem aria-label={example.title} on.click={bench.open(example.plan())}>
        <span class="choice">{example.title}<small class="muted">{example.summary}</small></span>
      </menus.MenuItem>
    }
  </menus.Menu>
}
