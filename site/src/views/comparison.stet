// What the earthworks have done to the ponds and to the outlets' areas.
import fields
import extra/data_table { column }

import ../rules/area_changes
import ../rules/puddles { shown_changes }
import ../rules/study { Study }
import ../state/bench
import ../state/display
import ../state/polder
import ./figures { Figures }

pub view Comparison(study: Study) {
  (before, after) = (study.before.volume(), study.after.volume())
  ponds = shown_changes(study, display.puddle_depth).map(change => Row {
    name: change.name,
    note: change.fate.name,
    before: change.family.volume_before,
    after: change.family.volume_after,
  })

  outlets = area_changes.find(study).map(change => Row {
    name: polder.grid.name_of(change.outlet),
    before: change.area_before,
    after: change.area_after,
  })

  <section class="panel comparison">
    <header>
      <h2>"What changed"</h2>
      <p>{describe_earthworks()}</p>
    </header>
    <p class="verdict" role="status">
      <strong class.success={after < before} class.danger={after > before}>
        {describe_difference(after - before)}
      </strong>
      <span>"{polder.scale.volume(before)} → {polder.scale.volume(after)}"</span>
    </p>
    if not ponds.is_empty() { <Changes subject={:pond} rows={ponds}/> }
    if ponds.size < study.changes.size {
      <p class="muted">"Changes to puddles are hidden. The total includes them."</p>
    }
    if outlets.is_empty() {
      <p class="muted">"Each outlet drains as much land as before."</p>
    } else {
      <Changes subject={:outlet} rows={outlets}/>
    }
    <div class="row">
      <button class="small" on.click={bench.change(it => it.restore_baseline())}>
        "Restore the ground"
      </button>
      <button class="small" on.click={bench.change(it => it.keep_as_baseline())}>
        "Keep as the baseline"
      </button>
    </div>
  </section>
}

fn describe_earthworks() -> Text {
  (dug, added) = polder.plan.earth_moved()
  (laid, removed) = polder.plan.culverts_changed()
  cells = polder.plan.changed_cells().size
  var parts = List<Text>()
  if cells > 0 { parts.push(cells.with_noun("cell", "cells")) }
  if dug > 0 { parts.push("{polder.scale.volume(dug)} dug") }
  if added > 0 { parts.push("{polder.scale.volume(added)} added") }
  if laid > 0 { parts.push("{laid.with_noun("culvert", "culverts")} added") }
  if removed > 0 {
    parts.push("{removed.with_noun("culvert", "culverts")} removed")
  }

  parts.join(", ")
}

fn describe_difference(volume: Int) -> Text {
  if volume == 0 { return "Just as much water" }
  "{polder.scale.volume(volume.abs())} {if volume < 0 { "less" } else { "more" }} water"
}

table Subject | heading: Str | label: Str {
  pond        | "Pond"       | "Pond volumes"
  outlet      | "Outlet"     | "Drained areas"
}

pub data Row { name: Text, note: Text = "", before: Int, after: Int }
pub Row is fields.Fields

view Changes(subject: Subject, rows: List<Row>) {
  live columns = [
    column("name", subject.heading, sortable: false),
    column("before", "Before"),
    column("after", "After"),
    column("change", "Change", numeric: true, has_data: false),
  ]
  live table = data_table.table(rows, row => row.name, @columns)
  live area_places =
    polder.scale.places_for(rows.flat_map(row => [row.before, row.after, row.after - row.before]))

  fn write(amount: Int) -> Text {
    match subject {
      :pond => polder.scale.volume(amount)
      :outlet => polder.scale.area_to_places(amount, @area_places)
    }
  }

  <div class="{subject.name}-changes">
    <Figures rows={@table} label={subject.label}>
      view cell(row, field) {
        match field {
          "name" => <span>"{row.name} "<span class="muted">{row.note}</span></span>
          "before" => "{write(row.before)}"
          "after" => "{write(row.after)}"
          else => <strong>
            "{if row.after > row.before { "+" } else { "" }}{write(row.after - row.before)}"
          </strong>
        }
      }
    </Figures>
  </div>
}
