import ./rules/journey { Tally, first_hideout }

test "the same buttons held for the same time go the same way at any frame rate" {
  frame_ms = each(4.0, 12.5, 20.0, 100.0)
  var game = Game(Journey(first_hideout, Tally {})), controls = Controls()
  controls.hold("thumb", [:arrow(:right), :jump])
  for _ in 0..(300.0 / frame_ms).to_int_clamped() { _ = game.advance(frame_ms, edit controls) }

  // In 30 ticks she rises 1,100 + 1,066 + … + 114 units. She runs 90, then 145, 200 and so on up to
  // 695, and then 700 for the last 18.
  expect game.journey.level.runner.at.y == 176_400 - 18_210
  expect game.journey.level.runner.at.x == 105_000 + 4_710 + 12_600
}

test "a frame after a long absence moves the game on by a tenth of a second" {
  var game = Game(Journey(first_hideout, Tally {})), controls = Controls()
  _ = game.advance(60_000.0, edit controls)
  expect game.journey.tally.ticks == 10
}
