// What's shown when she reaches a race's checkpoint.
import ./measure
import ./menus
import ./race
import ./records
import ./rules/journey
import ./session
import ./touch { TapButton }

// A thumb may still be down, so the buttons follow fingers themselves.
pub view RaceResult() {
  live ticks = session.game.journey.level.clock

  <section class="result" aria-label="The result">
    <p class="muted">"Level {session.depth + 1} · {journey.title_at(session.depth)}"</p>
    <div class="outcome" role="status">
      <h2>{measure.exact_clock(@ticks)}</h2>
      <p class="verdict">{measure.verdict(@ticks, records.best_before)}</p>
    </div>
    <div class="row">
      <TapButton class="primary" autofocus on.press={race.restart()}>"Race again"</TapButton>
      <TapButton on.press={menus.open_list()}>"Levels"</TapButton>
      <TapButton on.press={race.leave()}>"Leave the race"</TapButton>
    </div>
  </section>
}
