// The controls that step through the search.
import icons { Icon }

import ../rules/study { Study }
import ../state/polder
import ../state/replay { Pace }
import ../words/narration { narrate }
import ./buttons { IconButton }
import ./side_view { SideView, SpacedPins }

pub view Player(study: Study) {
  <div class="player">
    <Transport/>
    // A screen reader hears a step that's made by hand, but not the many that fly by in a replay.
    <p
      class="narration"
      class.with-culverts={polder.has_culverts}
      aria-live={if replay.is_playing { "off" } else { "polite" }}
    >
      {narrate(study, replay.step)}
    </p>
    <Timeline study={study}/>
  </div>
}

view Transport() {
  live is_at_start = replay.step == 0
  live is_at_end = replay.step == replay.last_step

  <div class="transport">
    <button class="primary play" on.click={replay.toggle()}>
      if replay.is_playing {
        <Icon name={icons.pause}/>"Pause"
      } else {
        <Icon name={icons.play}/>
        if @is_at_end { "Replay" } else { "Play" }
      }
    </button>
    <IconButton label="To the start" disabled={@is_at_start} on.click={replay.go_to(0)}>
      <Icon name={icons.chevron_first}/>
    </IconButton>
    <IconButton label="Step back" disabled={@is_at_start} on.click={replay.go_to(replay.step - 1)}>
      <Icon name={icons.chevron_left}/>
    </IconButton>
    <IconButton label="Step forward" disabled={@is_at_end} on.click={replay.go_to(replay.step + 1)}>
      <Icon name={icons.chevron_right}/>
    </IconButton>
    <IconButton label="To the end" disabled={@is_at_end} on.click={replay.go_to(replay.last_step)}>
      <Icon name={icons.chevron_last}/>
    </IconButton>
    <span class="step-count">"Step {replay.step} of {replay.last_step}"</span>
    <div class="segmented" role="group" aria-label="Speed">
      for pace in Pace.all {
        <button aria-pressed={replay.pace == pace} on.click={replay.set_pace(pace)}>
          {pace.label}
        </button>
      }
    </div>
  </div>
}

// The cells in the order that they're taken. A slider that can't be seen lies over the drawing.
view Timeline(study: Study) {
  <figure class="timeline">
    <SideView study={study} cells={study.after.flood.order} pins={SpacedPins}>
      <div
        class="still-to-come"
        style.left="{F64(replay.step) * 100.0 / F64(study.after.flood.size())}%"
      ></div>
      <input
        type="range"
        aria-label="Step"
        min="0"
        max={replay.last_step}
        value={replay.step}
        on.input={replay.go_to(value)}
      />
    </SideView>
    <figcaption>
      "Every cell, in the order that it's taken. The level never falls, and each dip is a pond. Drag to any step."
    </figcaption>
  </figure>
}
