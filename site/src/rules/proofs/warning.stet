// The lemmas for she_is_caught_only_after_a_whole_warning.
part of promises

spec fn is_threatened(level: Level, block: Block) -> Bool {
  by_bit = any bit in level.course.bits {
    bit.block == block and bit.danger(level.clock) is not :clear
  }

  by_drill =
    level.drill.strike is some(strike) and strike.block == block and strike.danger() is not :clear
  by_bit or by_drill
}

// A strike was already there, on the same block, in every moment since it began.
spec fn comes_before(earlier: Level, later: Level) -> Bool {
  ticks = later.clock - earlier.clock
  was_there = if later.drill.strike is some(strike) and ticks <= strike.age {
    earlier.drill.strike is some(was)
      and was.block == strike.block
      and strike.age - ticks <= was.age <= strike.age
  } else {
    true
  }

  earlier.course == later.course and ticks >= 0 and was_there
}

proof fn looking_back(moments: [Level], from: Int) {
  require is_history(moments) and 0 <= from < moments.size
  claim comes_before(moments[from], moments[moments.size - 1])
  decreases moments.size - from

  if from + 1 < moments.size { looking_back(moments, from + 1) }
}
