// The scripts in test/ can't run the bot, so test/support/player.js has its routes and hideouts
// written out. These functions write them.
import ../rules/arena { Direction }
import ../rules/journey { hideout_at }
import ../rules/runner { Input }
import ./playing { moves_at }

table symbol_of(arrow: Direction?) -> Str {
  some(:left)  => "←"
  some(:right) => "→"
  some(:up)    => "↑"
  some(:down)  => "↓"
  none         => "."
}

fn spelled(move: Input) -> Text {
  if move.presses_dash { return "{symbol_of(move.aim)}x" }
  arrow = ["←", ".", "→"][move.steer + 1]
  if move.presses_jump { return "{arrow}j" }
  if move.holds_jump { "{arrow}h" } else { arrow }
}

fn route(level: Size) -> Text { moves_at(level - 1).map(spelled).join(" ") }

fn hideout(level: Size) -> (Text, Int, Int) {
  found = hideout_at(level - 1)
  (found.path.map(step => "{step.column}{step.row}").join(" "), found.room.x, found.room.y)
}

const player: Str = embed "../../../test/support/player.js"

test "the scripts' routes are the bot's" {
  set_time_limit(120s)
  level = each(1, 7, 8, 9)
  expect player.words().list().join(" ").contains("{level}: `{route(level)}`")
}

test "the scripts' hideouts are those that the descent comes to" {
  level = each(2, 7, 10)
  (steps, x, y) = hideout(level)
  expect player.contains("{level}: [\"{steps}\", {x}, {y}]")
}
