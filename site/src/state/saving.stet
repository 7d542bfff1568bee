// Saves each step, so that the page can open on the polder that was used last.
import storage
import widgets/toasts

import ../examples/examples { Example }
import ../rules/versions { Version }
import ./tabs
import ./your_polders

live saved = storage.slot("plan", Example.reigerpolder.plan())
pub live last_used = @saved.value

pub fn save_step(earlier: Version, now: Version) {
  @saved.set(now.plan.value)

  // Whether the earlier plan was shared can only be told until this tab's mark changes.
  your_polders.follow_step(earlier, now, tabs.shares_polder)
  tabs.mark_as_open(now.plan.value)
}

// These stay until they're dismissed, since someone's work is missing.
task report_unread_saves {
  if @saved.is_unreadable {
    toasts.show(
      "The saved polder couldn't be read, so the page opened an example.",
      kind: :warning,
      duration: 0s,
    )
  }

  if your_polders.is_unreadable {
    toasts.show(
      "Your polders couldn't be read, so that list starts empty.",
      kind: :warning,
      duration: 0s,
    )
  }
}
