// The ponds, the outlets and the culverts, as the finished search has them.
import fields
import icons { Icon }
import extra/data_table { actions_column, column }

import ../drawing/scene { hue_of }
import ../rules/flows { Flow }
import ../rules/grid { Cell }
import ../rules/puddles { PuddleDepth, shown_listing }
import ../rules/study { Study }
import ../rules/ties { tied_with }
import ../state/bench
import ../state/display
import ../state/polder
import ../state/replay
import ../words/units { meters }
import ./figures { Figures }
import ../state/results

// `place` is the pond's place in the study, which has its name.
pub data PondRow { place: Int, gap: Cell, level: Int, area: Int, volume: Int }
pub PondRow is fields.Fields

pub data OutletRow { outlet: Cell, height: Int, area: Int }
pub OutletRow is fields.Fields

fn pond_row(study: Study, place: Int) -> PondRow {
  pond = study.after.ponds[place]
  PondRow { place, gap: pond.gap, level: pond.level, area: pond.cells.size, volume: pond.volume }
}

pub view PondTable(study: Study) {
  live rows = shown_listing(study, display.puddle_depth).map(place => pond_row(study, place))
  live hidden_count = study.after.ponds.size - @rows.size
  live columns = [
    column("place", "Pond", sortable: false),
    column("gap", "Gap", sortable: false),
    column("level", "Spills at"),
    column("area", "Area"),
    column("volume", "Volume"),
  ]
  live places = polder.scale.places_for(@rows.map(row => row.area))
  live table = data_table.table(@rows, row => "{row.gap}", @columns)

  <section class="panel ponds">
    <header>
      <h2>"Ponds"</h2>
      <p>
        "{polder.scale.volume(study.after.volume())} on {polder.scale.area(study.after.wet_area())}"
        if @hidden_count > 0 { ", puddles included" }
      </p>
    </header>
    <PuddleChoice hidden_count={@hidden_count}/>
    <Figures
      rows={@table}
      label="Ponds"
      empty={
        if @hidden_count == 0 {
          "No water stands anywhere. Every cell drains freely."
        } else {
          "No pond is deeper than {display.puddle_depth.label}."
        }
      }
    >
      view cell(row, field) {
        match field {
          "place" => <PondButton study={study} place={row.place}/>
          "gap" => <GapName study={study} gap={row.gap}/>
          "level" => "{meters(row.level)}"
          "area" => "{polder.scale.area_to_places(row.area, @places)}"
          else => "{polder.scale.volume(row.volume)}"
        }
      }
    </Figures>
  </section>
}

view PuddleChoice(hidden_count: Int) {
  <div class="puddles">
    <label for="puddle-depth">"Hide puddles"</label>
    <select id="puddle-depth" value={display.puddle_depth} on.change={display.hide_puddles(value)}>
      for depth in PuddleDepth.all { <option value={depth.name}>{depth.label}</option> }
    </select>
    <p class="muted" role="status">
      if hidden_count > 0 { "{hidden_count.with_noun("puddle", "puddles")} hidden" }
    </p>
  </div>
}

pub view OutletTable(study: Study) {
  live rows = study.after.catchments.map(catchment => OutletRow {
    outlet: catchment.outlet,
    height: study.after.flood.terrain.ground[catchment.outlet],
    area: catchment.area,
  })

  live columns = [
    column("outlet", "Outlet", sortable: false),
    column("height", "Height"),
    column("area", "Drains"),
  ]
  live places = polder.scale.places_for(@rows.map(row => row.area))
  live table = data_table.table(@rows, row => "{row.outlet}", @columns)

  <section class="panel outlets">
    <header>
      <h2>"Outlets"</h2>
      <p>
        "{polder.scale.area(@rows.sum(row => row.area))} drained, of {polder.scale.area(polder.grid.size())}"
      </p>
    </header>
    <div class="shares" aria-hidden="true">
      for row in @rows key row.outlet {
        <span class="outlet-{hue_of(study.after, row.outlet)}" style.flex-grow="{row.area}"></span>
      }
    </div>
    <Figures rows={@table} label="Outlets">
      view cell(row, field) {
        match field {
          "outlet" => <OutletButton study={study} outlet={row.outlet}/>
          "height" => "{meters(row.height)}"
          else => "{polder.scale.area_to_places(row.area, @places)}"
        }
      }
    </Figures>
  </section>
}

// With no outlet there are no arrows, so every culvert is unused.
pub view CulvertTable() {
  live rows = if results.study is some(study) {
    flows.find(study.after.flood)
  } else {
    polder.plan.culverts.list.map(Flow.unused)
  }

  live columns = [
    column("from", "From", sortable: false),
    column("to", "To", sortable: false),
    column("area", "Drains"),
    actions_column("Remove"),
  ]
  live places = polder.scale.places_for(@rows.map(row => row.area))
  live table =
    data_table.table(@rows, row => "{min(row.from, row.to)} {max(row.from, row.to)}", @columns)

  <section class="panel culverts" tabindex="-1">
    <header>
      <h2>"Culverts"</h2>
      <p>"{@rows.count(row => row.area > 0)} of {@rows.size} in use"</p>
    </header>
    <Figures rows={@table} label="Culverts">
      view cell(row, field) {
        match field {
          "from" => "{polder.grid.name_of(row.from)}"
          "to" => "{polder.grid.name_of(row.to)}"
          "area" if row.area == 0 => <span class="badge">"unused"</span>
          "area" => "{polder.scale.area_to_places(row.area, @places)}"
          else => <RemoveButton flow={row}/>
        }
      }
    </Figures>
  </section>
}

view RemoveButton(flow: Flow) {
  <button
    class="ghost icon small"
    aria-label="Remove {polder.grid.name_of(flow.from)} to {polder.grid.name_of(flow.to)}"
    data-tip="Remove this culvert"
    on.click={bench.change(it => it.culverts.remove(flow.from, flow.to))}
  >
    <Icon name={icons.trash_2}/>
  </button>
}

view PondButton(study: Study, place: Int) {
  (gap, name) = (study.after.ponds[place].gap, study.names[place])

  <button class="plain row-link" aria-label="Pond {name}" on.click={bench.rewind_to_gap(gap)}>
    <span class="gap-pin" class.unreached={study.after.flood.step_of(gap) > replay.step}>
      {name}
    </span>
  </button>
}

view GapName(study: Study, gap: Cell) {
  is_tied = not tied_with(study.after.flood, gap).is_empty()

  <span>
    "{polder.grid.name_of(gap)}"
    if is_tied { " " <span class="badge warning">"tied"</span> }
  </span>
}

view OutletButton(study: Study, outlet: Cell) {
  name = polder.grid.name_of(outlet)

  <button class="plain row-link named" aria-label="Outlet {name}" on.click={bench.select(outlet)}>
    <span class="outlet-pin outlet-{hue_of(study.after, outlet)}"><Icon name={icons.fan}/></span>
    {name}
  </button>
}
