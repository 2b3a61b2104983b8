// The brief's three rules, stated about a whole journey.
import ./arena
import ./body
import ./dash
import ./hazards { fuse_ticks }
import ./journey { Journey }
import ./runner { Input }
import ./sponge { Ninth }

// The tile that she's in is never solid in the real sponge, at the journey's true depth and round.
pub proof fn she_is_always_in_a_hole(journey: Journey) {
  spec address = journey.hideout.path + journey.level.runner.at.tile().address()
  claim not sponge.remains(address, journey.round())

  (walls, at) = (journey.level.walls(), journey.level.runner.at)
  arena.walls_follow_the_address(journey.hideout.path, walls, at.tile())
}

// A place goes only if it was doomed, and only once the level's whole countdown has run.
pub proof fn only_doomed_places_go(before: Journey, input: Input, after: Journey, place: [Ninth]) {
  require ticked(before, input) == some(after)
  require sponge.remains(place, before.round()) and not sponge.remains(place, after.round())
  claim sponge.is_doomed(place, before.round())
  claim after.level.clock == fuse_ticks
}

// While she's running, a tick takes her out of her hole only if she's dashing, and then only
// through a wall of one or two tiles that's next to her.
pub proof fn only_a_dash_gets_through_a_wall(before: Journey, input: Input, after: Journey) {
  require ticked(before, input) == some(after) and before.level.state == :running

  spec from = before.level.runner.at.tile()
  spec to = after.level.runner.at.tile()
  claim if to.hole() != from.hole() {
    before.level.runner.motion is :dashing(direction, _)
      and dash.is_through_thin_wall(after.level.walls(), from, to, direction)
  }

  // A dash begins only if its button has been pressed.
  claim if after.level.runner.means_to_dash() {
    before.level.runner.means_to_dash() or input.presses_dash
  }
}

// Given the same place in her arena and the same buttons, a runner of any size goes the same way.
pub proof fn jumps_are_the_same_at_every_size(large: Journey, small: Journey, input: Input) {
  require large.level.state == :running and small.level.state == :running
  require large.level.runner == small.level.runner and large.level.clock == small.level.clock
  claim if ticked(large, input) is some(a) and ticked(small, input) is some(b) {
    a.level.runner.at == b.level.runner.at
  }
}

// This is never none. The prover needs an optional, to stand for a call that doesn't return.
fn ticked(take journey: Journey, input: Input) -> Journey? {
  _ = journey.tick(input)
  journey
}
