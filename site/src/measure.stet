// How large things are, in words. She starts 1.62 m tall, which makes a tile 2.25 m wide.
import ./rules/runner { ticks_per_second }

const height_meters = 1.62
const tile_meters = 2.25

pub fn runner_height(depth: Size) -> Text { length(height_meters, depth) }
pub fn arena_width(depth: Size) -> Text { length(81.0 * tile_meters, depth) }

// The room that a checkpoint has left her in.
pub fn hideout_width(depth: Size) -> Text { length(3.0 * tile_meters, depth) }

// How many of that room would fit side by side across the whole sponge.
pub fn hideouts_across(depth: Size) -> Text {
  3.checked_pow(depth + 3)?.with_commas() else "3{superscript(depth + 3)}"
}

// Each unit, with its power of ten.
const units: List<(Text, Int)> = [
  ("m", 0), ("cm", -2), ("mm", -3), ("µm", -6), ("nm", -9), ("pm", -12), ("fm", -15),
]

fn length(meters_at_top: F64, depth: Size) -> Text {
  meters = meters_at_top / 3.0.powi(depth)
  for (unit, unit_power) in units {
    amount = meters * 10.0.powi(-unit_power)
    if amount >= 1.0 { return "{rounded(amount)} {unit}" }
  }

  // From here it goes by logarithms, since a float can't hold a length from very far down.
  power = meters_at_top.log10() - F64(depth) * 3.0.log10()
  whole_power = power.floor()
  "{rounded(10.0.pow(power - whole_power))} × 10{superscript(whole_power.to_int_clamped())} m"
}

fn rounded(amount: F64) -> F64 {
  amount.round_to(if amount < 10.0 { 1 } else { 0 })
}

const raised_digits: List<Text> = ["⁰", "¹", "²", "³", "⁴", "⁵", "⁶", "⁷", "⁸", "⁹"]

fn superscript(number: Int) -> Text {
  "{number}".bytes
    .map(c => if c.to_digit(10) is some(digit) { raised_digits[digit] } else { "⁻" })
    .join("")
}

// This finishes the sentence "She's …".
pub table likeness(depth: Size) -> Str {
  0        => "life size"
  1        => "as tall as a goose"
  2        => "as tall as a pencil"
  3        => "as tall as an egg"
  4        => "the size of a bumblebee"
  5        => "the size of a grain of rice"
  6        => "the size of a flea"
  7        => "the size of a grain of sand"
  8        => "the size of a dust mite"
  9        => "no taller than a hair is wide"
  10       => "the size of a grain of pollen"
  11       => "the size of a blood cell"
  12       => "the size of a bacterium"
  13       => "the size of a speck of smoke"
  14       => "shorter than a wave of light"
  15       => "the size of a flu virus"
  16       => "the size of a cold virus"
  17       => "the size of an antibody"
  18       => "the size of a protein"
  19 or 20 => "the size of a molecule"
  21       => "the size of an atom"
  22..=29  => "smaller than any atom"
  30 or 31 => "the size of an atom's nucleus"
  32..=73  => "smaller than a proton"
  else     => "shorter than the Planck length"
}

// A time in ticks, as minutes and seconds.
pub fn clock(ticks: Size) -> Text {
  seconds = ticks / ticks_per_second
  "{seconds / 60}:{(seconds % 60).zero_pad(2)}"
}

// The same, to the tick, which is a hundredth of a second.
pub fn exact_clock(ticks: Size) -> Text {
  "{clock(ticks)}.{(ticks % ticks_per_second).zero_pad(2)}"
}

pub fn best_time(ticks: Size?) -> Text { ticks.map(exact_clock) else "No time yet" }

// How a race's time compares with the best before it.
pub fn verdict(ticks: Size, best_before: Size?) -> Text {
  best = best_before else return "New best!"
  gap = (ticks - best).abs()
  seconds = "{gap / ticks_per_second}.{(gap % ticks_per_second).zero_pad(2)} s"
  if ticks < best { return "New best! {seconds} faster" }
  if ticks > best { "{seconds} slower" } else { "Equal to your best" }
}
