// The polders that a step would push off a full list, which the page names beforehand.
import ../rules/plan { Plan }
import ./polder
import ./tabs
import ./your_polders { if_own }

live open_plan = if_own(polder.plan)

// A new polder takes a place of its own, so the list's menu and the paste dialog name these
// whenever the list is full.
pub live for_new_polder = your_polders.shelf.next_to_go(@open_plan)

// A change, Undo or Redo usually needs no new place. So the page itself and the dialog for culverts
// name the same polders only while one of those steps would push one off.
pub live for_edit: List<Plan> = if @has_room_to_edit { [] } else { @for_new_polder }

// If opening an example would push a polder off, so would a change.
live has_room_to_edit = your_polders.shelf.has_room_to_revise(@open_plan, tabs.shares_polder)
  and polder.one_step_away.all(
    other => your_polders.shelf.has_room_to_move_on(@open_plan, if_own(other))
  )
