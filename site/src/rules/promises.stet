// The brief's rules, stated about a whole journey.
import ./arena { Block }
import ./body
import ./dash
import ./hazards { fuse_ticks }
import ./journey { Journey }
import ./level { Level }
import ./runner { Input, Runner }
import ./sponge { Ninth }

part proofs/warning

// The tile that she's in is never solid in the real sponge, at the journey's true depth and round.
pub proof fn she_is_always_in_a_hole(journey: Journey) {
  spec address = journey.hideout.path + journey.level.runner.at.tile().address()
  claim not sponge.remains(address, journey.round())

  (walls, at) = (journey.level.walls(), journey.level.runner.at)
  arena.walls_follow_the_address(journey.hideout.path, walls, at.tile())
}

// A place goes only if it was doomed, and only once the level's whole countdown has run.
pub proof fn only_doomed_places_go(before: Journey, input: Input, after: Journey, place: [Ninth]) {
  require ticked(before, input) == some(after)
  require sponge.remains(place, before.round()) and not sponge.remains(place, after.round())
  claim sponge.is_doomed(place, before.round())
  claim after.level.clock == fuse_ticks
}

// This is 0.8 seconds. It's stated apart from the code's own, so that a shorter warning is refused.
const fair_warning_ticks = runner.ticks_per_second * 8 / 10

// `moments` is a level as it was after each call that changed it, up to one in which she's caught.
// Level's own claims make any such list a history, with no tick left out. The level has then lasted
// for a whole warning, and her block was listed in every moment of that.
pub proof fn she_is_caught_only_after_a_whole_warning(moments: [Level]) {
  require moments.size >= 2 and is_history(moments)

  spec last = moments[moments.size - 1]

  require last.state is :caught(_) and moments[moments.size - 2].state is not :caught(_)

  claim last.clock >= fair_warning_ticks
  claim every moment in moments {
    if moment.clock >= last.clock - fair_warning_ticks and moment.dangers() returns listed {
      any (block, danger) in listed {
        block == last.runner.at.tile().block() and danger is not :clear
      }
    }
  }

  prove moments[moments.size - 2].may_lead_to(last)
  prove every i in 0..moments.size {
    if moments[i].clock >= last.clock - fair_warning_ticks {
      is_threatened(moments[i], last.runner.at.tile().block())
    }
  } by {
    looking_back(moments, i)
  }
}

spec fn is_history(moments: [Level]) -> Bool {
  every i in 1..moments.size { moments[i - 1].may_lead_to(moments[i]) }
}

// While she's running, a tick takes her out of her hole only if she's dashing, and then only
// through a wall of one or two tiles that's next to her.
pub proof fn only_a_dash_gets_through_a_wall(before: Journey, input: Input, after: Journey) {
  require ticked(before, input) == some(after) and before.level.state == :running

  spec from = before.level.runner.at.tile()
  spec to = after.level.runner.at.tile()
  claim if to.hole() != from.hole() {
    before.level.runner.motion is :dashing(direction, _)
      and dash.is_through_thin_wall(after.level.walls(), from, to, direction)
  }

  // A dash begins only if its button has been pressed.
  claim if after.level.runner.means_to_dash() {
    before.level.runner.means_to_dash() or input.presses_dash
  }
}

// Given the same state and the same buttons, a runner of any size is in the same state a tick
// later. Only her dash can differ, if one of the two has gathered a drop.
pub proof fn a_tick_is_the_same_at_every_size(
  large: Journey,
  small: Journey,
  input: Input,
  large_after: Journey,
  small_after: Journey,
) {
  require are_alike(large, small)
    and large.level.state == :running
    and small.level.state == :running
  require ticked(large, input) == some(large_after) and ticked(small, input) == some(small_after)
  claim Runner { ..large_after.level.runner, has_dash: true }
    == Runner { ..small_after.level.runner, has_dash: true }
  claim if has_gathered(large, large_after) == has_gathered(small, small_after) {
    are_alike(large_after, small_after)
  }
}

// So it goes on for a whole jump, or any other run of buttons, until one of them is caught or
// escapes.
pub proof fn jumps_are_the_same_at_every_size(large: [Journey], small: [Journey], inputs: [Input]) {
  require is_run(large, inputs) and is_run(small, inputs) and are_alike(large[0], small[0])
  require every i in 0..inputs.size {
    has_gathered(large[i], large[i + 1]) == has_gathered(small[i], small[i + 1])
  }

  claim every i in 0..=inputs.size { large[i].level.runner == small[i].level.runner }

  if not inputs.is_empty() {
    a_tick_is_the_same_at_every_size(large[0], small[0], inputs[0], large[1], small[1])
    jumps_are_the_same_at_every_size(large[1..], small[1..], inputs[1..])
  }
}

// Two runners are in the same state, and have the same time left until their rounds, if any.
spec fn are_alike(a: Journey, b: Journey) -> Bool {
  a.level.runner == b.level.runner
    and min(a.level.clock, fuse_ticks) == min(b.level.clock, fuse_ticks)
}

spec fn has_gathered(before: Journey, after: Journey) -> Bool {
  after.level.drops_left.size < before.level.drops_left.size
}

// Whether these are the moments of a journey in which she runs on, with a tick for each input.
spec fn is_run(moments: [Journey], inputs: [Input]) -> Bool {
  moments.size == inputs.size + 1 and every i in 0..inputs.size {
    moments[i].level.state == :running and ticked(moments[i], inputs[i]) == some(moments[i + 1])
  }
}

// This is never none. The prover needs an optional, to stand for a call that doesn't return.
pub fn ticked(take journey: Journey, input: Input) -> Journey? {
  _ = journey.tick(input)
  journey
}
