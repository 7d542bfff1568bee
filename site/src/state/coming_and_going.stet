// Keeps this tab's mark and Your polders right as the tab opens, sleeps, is left and comes back.
import widgets/toasts

import ./polder
import ./tabs
import ./your_polders

// A tab that's asleep may hear nothing of what the others do.
task catch_up {
  loop {
    await Window.wait_for(["visibilitychange"])
    tabs.sync_marks()
    your_polders.read_again()
  }
}

// Back can return to a page that was left, during which other tabs were free to replace its polder.
task come_and_go {
  loop {
    tabs.arrive(polder.plan)
    await Window.wait_for(["pagehide"])
    tabs.leave()
    await Window.wait_for(["pageshow"])
    if not your_polders.put_back(polder.plan) { report_unlisted() }
  }
}

fn report_unlisted() {
  toasts.show(
    "“{polder.plan.name}” is no longer in Your polders, which is full. Changing it puts it back.",
    kind: :warning,
    duration: 0s,
  )
}
