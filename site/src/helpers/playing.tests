// Playing a level on the page, by its keys.
import test_tabs { BrowserTab, css, wait }
import ../rules/bot
import ../rules/journey { Journey, Tally, hideout_at }
import ../rules/runner { Input }

pub fn moves_at(depth: Size) -> List<Input> {
  bot.moves_through(Journey(hideout_at(depth), Tally {}).level)
}

// Makes the bot's moves on the keyboard, and calls `watch` after each.
pub fn play(tab: BrowserTab, moves: [Input], watch: fn()) {
  play_by_frames(tab, moves, (_, is_over) => if is_over { watch() })
}

// The same, but calls `watch` after each frame, with the move and whether that's now over.
pub fn play_by_frames(tab: BrowserTab, moves: [Input], watch: fn(Input, Bool)) {
  var is_space_down = false
  for move in moves {
    holds_space = move.holds_jump and not move.presses_dash
    if is_space_down and (move.presses_jump or not holds_space) { tab.key_up("space") }
    if holds_space and move.presses_jump { tab.key_down("space") }
    is_space_down = holds_space

    arrow = move.aim?.name else ["left", "", "right"][move.steer + 1]
    if arrow != "" { tab.key_down(arrow) }
    if move.presses_dash { tab.press("x") }
    for ticks in 10..=bot.move_ticks by 10 {
      wait(100ms)
      watch(move, ticks == bot.move_ticks)
    }

    if arrow != "" { tab.key_up(arrow) }
  }

  if is_space_down { tab.key_up("space") }
}

pub fn dash_down(tab: BrowserTab) {
  tab.key_down("down")
  tab.press("x")
  tab.key_up("down")
}

// How many dewdrops the page says she has, as in "1 of 4 dewdrops".
pub fn drops(tab: BrowserTab) -> Text { tab.name_of(css(".drops")) }
