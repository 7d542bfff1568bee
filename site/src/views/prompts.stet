// The panels and warnings that say what to do next.
import ../rules/plan { Plan }
import ../state/bench

pub view Introduction() {
  <section class="panel introduction">
    <h2>"Which cell holds the water back?"</h2>
    <p>
      "The search always takes the lowest cell on its frontier. Lower ground behind that cell is a hollow, and fills until it spills there."
    </p>
    <p>
      <strong>"Click a pond"</strong>
      " to rewind to its gap. Then "
      <strong>"lower the gap"</strong>
      ", and see how much water that lets go."
    </p>
  </section>
}

pub view OutletPrompt() {
  <section class="panel introduction">
    <h2>"Where does the water leave?"</h2>
    <p>
      "The search starts from the outlets, and this polder has none. With the Outlet tool, click each cell that has a pumping station or a sluice."
    </p>
    <div class="row">
      <button on.click={bench.add_outlets(it => it.open_lowest_edge_cell())}>
        "Use the lowest edge cell"
      </button>
      <button on.click={bench.add_outlets(it => it.open_whole_edge())}>"Use the whole edge"</button>
    </div>
  </section>
}

pub view NextToGo(plans: List<Plan>) {
  names = plans.map(plan => "“{plan.name}”")

  if names.is_empty() { return }

  <p class="next-to-go warning">
    "Your polders is full, and {names.join(" and ")} "
    if names.size == 1 {
      "goes next. Opening it keeps it."
    } else {
      "go next. Opening one keeps it."
    }
  </p>
}
