test "each size is a third of the one before" {
  expect List.filled_by(10, runner_height)
    == ["1.6 m", "54 cm", "18 cm", "6 cm", "2 cm", "6.7 mm", "2.2 mm", "741 µm", "247 µm", "82 µm"]
}

test "the last hiding place of the story is one part in three to the twelfth of the sponge" {
  expect arena_width(0) == "182 m"
  expect hideout_width(9) == "343 µm"
  expect hideouts_across(9) == "531,441"
}

test "sizes go on where units, integers and floats run out" {
  expect runner_height(31) == "2.6 fm"
  expect runner_height(32) == "8.7 × 10⁻¹⁶ m"
  expect runner_height(1_000) == "1.2 × 10⁻⁴⁷⁷ m"
  expect hideouts_across(36) == "4,052,555,153,018,976,267"
  expect hideouts_across(37) == "3⁴⁰"
}

test "the arenas of 6.75 m and 2.25 m are rounded the same way" {
  expect arena_width(3) == "6.8 m" and arena_width(4) == "2.3 m"
}
