import ../helpers/boxes { window_of }
import ../helpers/driver { Driver }

test "while she's caught, words give way to the bits around the place where she'll come back" {
  screen = window_of(568, 320)
  var driver = Driver.in_descent(8)
  driver.gather(6, more_ticks: 30)
  driver.stand_until_caught()
  for _ in 0..5 { driver.show_frame(100.0) }

  // A bit is jammed three tiles to the left of her drop, and a tile is 23 pixels.
  bit = screen.center() - Vector { x: 69.0 }
  expect of(driver.game, screen).any(sight => sight.is_near and sight.rect.has(bit))
}
