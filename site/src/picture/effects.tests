test "even the largest effect has died away a second later" {
  var effects = Effects()
  effects.react(:drilled, Vector { x: 20.0, y: 20.0 })
  expect effects.sparks.size > 100 and effects.shake > 0.1
  for _ in 0..50 { effects.advance(0.02) }
  expect effects.sparks.is_empty() and effects.shake < 0.001
}
