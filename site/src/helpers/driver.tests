// Drives a Game with no page, a frame at a time.
import ../game { Game }
import ../picture/geometry { Vector }
import ../rules/arena { Tile }
import ../rules/bot
import ../rules/journey { Journey, Tally, hideout_at }
import ../rules/level { Event, Level }
import ../rules/recording { Run, Step }
import ../rules/runner { Input }

// For each step that's taken, this notes the level, and where she was drawn if she was in sight.
pub data Driver { game: Game, levels: List<Level> = [], places: List<Vector?> = [] }

pub fn Driver.at_title(depth: Size, tally: Tally = Tally {}) -> Driver {
  Driver { game: Game(Journey(hideout_at(depth), tally)) }
}

// These two begin with the level's clock at zero.
pub fn Driver.in_descent(depth: Size) -> Driver {
  var driver = Driver.at_title(depth)
  driver.game.dive()
  driver.game.finish_scene()
  driver
}

pub fn Driver.in_race(depth: Size, best: Run?) -> Driver {
  var driver = Driver { game: Game.race(hideout_at(depth), best) }
  driver.game.finish_scene()
  driver
}

pub fn Driver.level(self) -> read Level { @game.journey.level }

pub fn Driver.show_frame(edit self, ms: F64, input: Input = Input {}) -> ignorable List<Event> {
  @game.advance(ms, () => input)
}

// Nothing is pressed meanwhile.
pub fn Driver.let_pass(edit self, seconds: F64) {
  for _ in 0..(seconds * 50.0).to_int_clamped() { @show_frame(20.0) }
}

// A step is a frame of one tick. Once the level is over, it does nothing.
pub fn Driver.take_step(edit self, step: Step) -> ignorable List<Event> {
  if @game.scene != :playing { return [] }
  if step.retries { @game.retry() }
  events = @show_frame(10.0, input: step.input)
  @levels.push(@level())
  is_in_sight = @game.scene == :playing and @level().state == :running
  @places.push(if is_in_sight { @game.pose.at } else { none })
  events
}

pub fn Driver.stand(edit self) -> ignorable List<Event> { @take_step(Step { input: Input {} }) }
pub fn Driver.press_retry(edit self) { @take_step(Step { input: Input {}, retries: true }) }

pub fn Driver.make_moves(edit self, moves: [Input]) {
  for input in moves.flat_map(bot.inputs) { @take_step(Step { input }) }
}

pub fn Driver.reach_checkpoint(edit self) { @make_moves(bot.moves_through(@level())) }

// The bot plays until she has this many drops, and `more_ticks` have gone by.
pub fn Driver.gather(edit self, count: Size, more_ticks: Size = 0) {
  var ticks_left = more_ticks
  for input in bot.inputs_through(@level()) {
    if @level().gathered() >= count {
      if ticks_left == 0 { return }
      ticks_left -= 1
    }

    @take_step(Step { input })
  }
}

pub fn Driver.stand_until_caught(edit self) {
  while @game.scene == :playing and @level().state == :running { @stand() }
}

// Waits out any catch, goes back to the start, and has the bot do the rest.
pub fn Driver.retry_and_finish(edit self) {
  while @level().state is :caught(_) { @stand() }
  @press_retry()
  if @game.scene == :playing { @reach_checkpoint() }
}

pub fn Driver.last_run(self) -> Run { @game.last_run else panic("no run was kept") }

pub fn tile_of(at: Vector) -> Tile {
  Tile { x: at.x.floor().to_int_clamped(), y: at.y.floor().to_int_clamped() }
}
