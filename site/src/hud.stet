// What's shown over a level.
import icons { Icon }
import ./lessons
import ./measure
import ./menus
import ./records
import ./rules/hazards { fuse_ticks }
import ./rules/journey { levels_per_descent }
import ./session
import ./sound
import ./touch { TapButton }

pub view Hud() {
  live is_at_end = session.game.is_at_end()

  <div class="hud">
    if not @is_at_end {
      <Place/>
      <Corner/>
    }
    if session.scene == :playing {
      <Countdown/>
      if not session.is_race { <Advice/> }
    } else if session.scene is :shrinking(_, _) {
      <p class="glass plate banner" role="status">"Now she’s {measure.likeness(session.depth)}"</p>
    }
  </div>
}

view Corner() {
  <div class="corner">
    <div class="glass plate score">
      <Drops/>
      if session.is_race { <RaceTimes/> } else { <Time/> }
    </div>
    <TapButton
      class="glass icon"
      aria-label="Mute"
      aria-pressed={sound.is_muted}
      on.press={sound.toggle()}
    >
      <Icon name={if sound.is_muted { icons.volume_x } else { icons.volume_2 }}/>
    </TapButton>
    <TapButton class="glass icon" aria-label="Pause" on.press={menus.pause()}>
      <Icon name={icons.pause}/>
    </TapButton>
  </div>
}

view Place() {
  live last_level = (session.depth / levels_per_descent + 1) * levels_per_descent

  <header class="glass plate place">
    <h1>{journey.title_at(session.depth)}</h1>
    <p>
      "Level {session.depth + 1} of {@last_level} · {measure.runner_height(session.depth)} tall"
    </p>
  </header>
}

view Drops() {
  live total = session.game.journey.level.course.drops.size
  live gathered = session.game.journey.level.gathered()

  <span class="drops" role="img" aria-label="{@gathered} of {@total} dewdrops">
    for i in 0..@total {
      <Icon name={icons.droplet} class.gathered={i < @gathered}/>
    }
  </span>
}

view Time() {
  live time = measure.clock(session.game.journey.tally.ticks)

  <span role="timer">{@time}</span>
}

view RaceTimes() {
  live time = measure.exact_clock(session.game.journey.level.clock)
  live best = records.times.get(session.depth)

  <div class="times">
    <span role="timer">{@time}</span>
    <span class="best">
      if @best is not none { "Best " } {measure.best_time(@best)}
    </span>
  </div>
}

view Countdown() {
  live ticks_left = max(fuse_ticks - session.game.journey.level.clock, 0)

  if @ticks_left > 0 {
    <div class="glass plate banner">
      <p>"Round {session.game.journey.round() + 1} takes every square marked ✕"</p>
      <progress
        aria-label="Time until the drilling"
        max={fuse_ticks}
        value={@ticks_left}
      ></progress>
    </div>
  }
}

view Advice() {
  live lesson = lessons.lesson_for(session.game.journey)

  <div class="advice" role="status">
    if @lesson is some(lesson) {
      <p class="glass plate" key={lesson}>
        <span class="words">{lesson.words}</span>
        <span class="keys">
          for i, name in lesson.keys.words().list() key i { <kbd>{name}</kbd> }
        </span>
      </p>
    }
  </div>
}
