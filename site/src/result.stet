// What's shown when she reaches a race's checkpoint.
import ./measure
import ./rules/journey
import ./session
import ./touch { TapButton }

// A thumb may still be down, so the buttons follow fingers themselves.
pub view RaceResult() {
  live ticks = session.game.journey.level.clock

  <section class="result" aria-label="The result">
    <p class="muted">"Level {session.depth + 1} · {journey.title_at(session.depth)}"</p>
    <div class="outcome" role="status">
      <h2>{measure.exact_clock(@ticks)}</h2>
      <p class="verdict">{measure.verdict(@ticks, session.best_before)}</p>
    </div>
    <div class="row">
      <TapButton class="primary" autofocus on.press={session.retry()}>"Race again"</TapButton>
      <TapButton on.press={session.open_list()}>"Levels"</TapButton>
      <TapButton on.press={session.leave_race()}>"Leave the race"</TapButton>
    </div>
  </section>
}
