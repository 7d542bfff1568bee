import widgets/tooltips

import ./state/polder
import ./views/map { PolderMap }
import ./views/player { Player }

view Page() {
  <div class="page">
    <header class="masthead">
      <img src="/icon.svg" alt="" width="44" height="44"/>
      <hgroup>
        <h1>"Where the Polder Fills"</h1>
        <p>
          "Work inward from the outlets to find each hollow, and the gap that it spills through."
        </p>
      </hgroup>
    </header>
    <main>
      <section class="board" aria-label="Map">
        <PolderMap/>
        if polder.study is some(study) { <Player study={study}/> }
      </section>
    </main>
    <tooltips.Tooltips/>
  </div>
}
