test "each size is a third of the one before" {
  expect List.filled_by(10, runner_height)
    == ["1.6 m", "54 cm", "18 cm", "6 cm", "2 cm", "6.7 mm", "2.2 mm", "741 µm", "247 µm", "82 µm"]
}

test "the last hiding place of the story is one part in three to the twelfth of the sponge" {
  expect arena_width(0) == "182 m"
  expect hideout_width(9) == "343 µm"
  expect hideouts_across(9) == "531,441"
}

test "sizes go on where units, integers and floats run out" {
  expect runner_height(31) == "2.6 fm"
  expect runner_height(32) == "8.7 × 10⁻¹⁶ m"
  expect runner_height(1_000) == "1.2 × 10⁻⁴⁷⁷ m"
  expect hideouts_across(36) == "4,052,555,153,018,976,267"
  expect hideouts_across(37) == "3⁴⁰"
}

test "the arenas of 6.75 m and 2.25 m are rounded the same way" {
  expect arena_width(3) == "6.8 m" and arena_width(4) == "2.3 m"
}

test "every size that has a unit is the exact one, rounded half up" {
  for depth in 0..=31 {
    sizes = [(runner_height(depth), 162), (hideout_width(depth), 675), (arena_width(depth), 18_225)]
    for (label, centimeters_at_top) in sizes {
      (amount, some(unit)) = label.cut(' ') else panic("a size has no unit")
      (_, power) = units.first_where(((name, _)) => name == unit) else panic("an unknown unit")

      // This is in whole numbers, by way of femtometers. An amount under ten has one decimal.
      (above, below) = (centimeters_at_top * 10.pow(13), 3.pow(depth) * 10.pow(power + 15))
      parts = if above < below * 10 { 10 } else { 1 }
      nearest = (above * parts * 2 + below) / (below * 2)
      expect (label, amount.to_float()) == (label, some(F64(nearest) / F64(parts)))
    }
  }
}

test "a level's time reads to the hundredth of a second" {
  expect [0, 650, 5_999, 30_001, 720_005].map(ticks => exact_clock(ticks))
    == ["0:00.00", "0:06.50", "0:59.99", "5:00.01", "120:00.05"]
}

test "a result says how far it is from the best" {
  expect verdict(775, 650) == "1.25 s slower" and verdict(650, 650) == "Equal to your best"
  expect verdict(600, 650) == "New best! 0.50 s faster" and verdict(600, none) == "New best!"
  expect verdict(30_000, 30_001) == "New best! 0.01 s faster"
  expect verdict(30_000, 650) == "293.50 s slower"
}
