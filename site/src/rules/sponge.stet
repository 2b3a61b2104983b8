// The sponge itself. A place is named by its address in thirds, and never by a measurement, so
// every answer here is exact at any depth.

pub type Third = Int where 0 <= it <= 2

// One of the nine parts of a square, counted from the top left.
pub data Ninth { column: Third, row: Third }

pub const middle = Ninth { column: 1, row: 1 }

// The brief's own definition: a round removes the middle of a square, and the rounds after it do
// the same to each piece that's left.
pub spec fn remains(address: [Ninth], rounds: Int) -> Bool {
  if rounds <= 0 or address.is_empty() { return true }
  not (address[0].column == 1 and address[0].row == 1) and remains(address[1..], rounds - 1)
}

// An address lists the ninths to step into, starting from the whole sponge. Its square is solid
// unless it lies in a hole, though a square that's larger than the finest holes has some in it.
pub fn is_solid(address: [Ninth], round: Size) -> Bool {
  claim result == remains(address, round)
  claim result == every step in 0..min(round, address.size) { address[step] != middle }

  not address[..min(round, address.size)].has(middle)
}

// Whether the next round will remove this place.
pub fn is_doomed(address: [Ninth], round: Size) -> Bool {
  claim result == (remains(address, round) and not remains(address, round + 1))

  round < address.size and address[round] == middle and is_solid(address, round)
}

// By induction, a place remains just when none of its first steps is into a middle.
pub proof fn unfold_remains(address: [Ninth], rounds: Int) {
  claim remains(address, rounds)
    == every step in 0..min(rounds, address.size) { address[step] != middle }

  if rounds > 0 and not address.is_empty() { unfold_remains(address[1..], rounds - 1) }
}

pub proof fn holes_never_close(address: [Ninth], round: Size, later: Size) {
  require round <= later
  claim if is_solid(address, later) { is_solid(address, round) }
}

pub type Offset = Int where -1 <= it <= 1

// The address of the square of the same size that's next to this one, or none if that would be
// outside the sponge. It's addition in base three, with a carry for each axis.
pub fn neighbor(address: [Ninth], right: Offset, down: Offset) -> List<Ninth>? {
  var moved: List<Ninth> = address
  var carry_right: Int = right, carry_down: Int = down
  for edit ninth in reverse moved {
    (column, row) = (ninth.column + carry_right, ninth.row + carry_down)
    ninth = Ninth { column: column.floor_mod(3), row: row.floor_mod(3) }
    carry_right = column.floor_div(3)
    carry_down = row.floor_div(3)
  }

  if carry_right == 0 and carry_down == 0 { moved } else { none }
}
