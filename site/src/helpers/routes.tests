// Runs that take a known time, to be saved as bests or played on the page.
import test_tabs { BrowserTab, wait }
import ../rules/bot
import ../rules/journey { Journey, Tally, hideout_at }
import ../rules/recording { Recording, Run }
import ../rules/runner { Input }
import ./playing { moves_at, play }

// A way through the first level: she runs right for `strides` moves, stands there, and then the bot
// takes over.
pub data Route { strides: Size, rest_ticks: Size, moves: List<Input> }

fn Route.inputs(self) -> List<Input> {
  List.filled(@strides * bot.move_ticks, Input { steer: 1 })
    + List.filled(@rest_ticks, Input {})
    + @moves.flat_map(bot.inputs)
}

fn after(depth: Size, inputs: [Input]) -> (Journey, Run) {
  var journey = Journey(hideout_at(depth), Tally {}), steps = Recording()
  for input in inputs {
    if journey.level.state == :escaped { break }
    steps.add(input)
    _ = journey.tick(input)
  }

  (journey, steps.finish(depth))
}

pub fn Route.run(self) -> Run { after(0, @inputs()).1 }

// The route that takes exactly this many ticks.
pub fn route_of(ticks: Size, strides: Size) -> Route {
  var rest_ticks = ticks - 300
  for _ in 0..10 {
    opening = Route { strides, rest_ticks, moves: [] }
    moves = bot.moves_through(after(0, opening.inputs()).0.level)
    route = Route { ..opening, moves }
    if route.run().ticks == ticks { return route }
    rest_ticks += ticks - route.run().ticks
  }

  panic("no route takes just that long")
}

// The odd ticks go by in frames of one tick each.
fn wait_ticks(tab: BrowserTab, ticks: Size) {
  wait(100ms * (ticks / 10))
  if ticks % 10 == 0 { return }
  tab.set_frame_rate(100)
  wait(10ms * (ticks % 10))
  tab.set_frame_rate(10)
}

// Call this with the level's clock at zero. It calls `meanwhile` as she begins her rest.
pub fn follow(tab: BrowserTab, route: Route, meanwhile: fn()) {
  play(tab, List.filled(route.strides, Input { steer: 1 }), () => {})
  meanwhile()
  wait_ticks(tab, route.rest_ticks)
  play(tab, route.moves, () => {})
}

// The bot's run through the level at this depth.
pub fn bot_run(depth: Size) -> Run { after(depth, moves_at(depth).flat_map(bot.inputs)).1 }
