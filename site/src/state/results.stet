// What the search finds in the open plan.
import ../rules/study { Study }
import ./polder

// This is none until there's an outlet.
pub live study = Study.of(polder.plan)

// The two floods share one scale of blues, so that a pond that's been lowered looks paler.
pub live deepest = if @study is some(study) {
  max(study.before.deepest(), study.after.deepest())
} else {
  0
}
