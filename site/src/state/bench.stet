// What a person can do with the polder. Each function keeps the plan and the replay in step.
import ../rules/plan { Plan }
import ./polder
import ./replay

pub fn open(chosen: Plan) {
  polder.replace_plan(chosen)
  replay.restart()
}
