// Where the page is in the search. The whole search is worked out at once, and this plays it back.
import ./polder
import ./results

pub table Pace | label: Str {
  slow         | "Slow"
  normal       | "Normal"
  fast         | "Fast"
}

// Slow leaves time to read each step. The others fit a large grid into a few seconds.
fn Pace.steps_a_second(self, step_count: Int) -> F64 {
  match self {
    :slow => 1.0
    :normal => max(F64(step_count) / 8.0, 5.0)
    :fast => max(F64(step_count) / 2.0, 20.0)
  }
}

const rewind_seconds = 0.5

// Each holds the step at which it stops.
type Motion = playing(Int) | winding(Int)

pub var step = 0
pub var pace = Pace.normal
var motion: Motion? = none

pub live last_step = if results.study is none { 0 } else { polder.grid.size() }
pub live is_playing = @motion is some(:playing(_))

// The views look up the cell that this step took.
tested claim 0 <= @step <= @last_step

pub fn set_pace(chosen: Pace) { @pace = chosen }

pub fn go_to(target: Int) {
  move.stop()
  @motion = none
  @step = target.clamp(0, @last_step)
}

pub fn play_between(first: Int, last: Int) {
  go_to(first)
  move(:playing(last))
}

pub fn toggle() {
  if @is_playing { return go_to(@step) }
  play_between(if @step == @last_step { 0 } else { @step }, @last_step)
}

// Plays a search that's new.
pub fn restart() {
  if prefers_stillness() { go_to(@last_step) } else { play_between(0, @last_step) }
}

pub fn wind_to(target: Int) {
  if prefers_stillness() { go_to(target) } else { move(:winding(target)) }
}

fn prefers_stillness() -> Bool { Window.matches_media("(prefers-reduced-motion: reduce)") }

action move(chosen: Motion) {
  restart if running

  @motion = chosen
  target = match chosen {
    :playing(end) | :winding(end) => end
  }

  start = @step
  distance = (target - start).abs()
  var covered = 0.0, last_frame = await Window.next_frame()
  while @step != target {
    now = await Window.next_frame()

    // A hidden tab gets no frames, and shouldn't leap ahead when it's shown again.
    seconds = min(now - last_frame, 250.0) / 1000.0
    last_frame = now
    covered += seconds * match chosen {
      :playing(_) => @pace.steps_a_second(@last_step)
      :winding(_) => F64(distance) / rewind_seconds
    }

    steps = covered.floor().to_int_clamped(0, distance)
    @step = if target > start { start + steps } else { start - steps }
  }

  @motion = none
}

task play_on_opening { restart() }
