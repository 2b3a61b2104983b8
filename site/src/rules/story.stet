// The nine levels that are drawn by hand. course.stet says what the symbols on a map mean.
import ./course { Course }

// `left` and `top` place a map in its arena. A drill's speed is in hundredths of a tile a second.
pub table Chapter   | title: Str               | map: Str              | left: Int | top: Int | drill_speed: Int {
  first_cut         | "The First Cut"          | first_cut_map         | 2         | 2        | 0
  pursuit           | "Something Is Following" | pursuit_map           | 11        | 18       | 220
  long_drop         | "The Long Drop"          | long_drop_map         | 12        | 6        | 260
  on_the_beat       | "On the Beat"            | on_the_beat_map       | 1         | 10       | 280
  maze              | "A Maze of Teeth"        | maze_map              | 6         | 0        | 330
  great_wall        | "The Great Wall"         | great_wall_map        | 5         | 7        | 300
  clockwork         | "Clockwork"              | clockwork_map         | 19        | 10       | 380
  skydive           | "Skydive"                | skydive_map           | 11        | 5        | 440
  last_hiding_place | "The Last Hiding Place"  | last_hiding_place_map | 1         | 0        | 520
}

pub fn Chapter.course(self) -> Course { Course.read(@map, @left, @top, @drill_speed) }

const first_cut_map = """
  . . . . . . .
  . _ _ * . . .
  . _ _ _ . * .
  . S _ * . . .
  . . . . . C .
  . . _ . . _ .
  """

const pursuit_map = """
  . . . . . . . . . . . . .
  . . _ . . _ . . _ . . S .
  . . C . . . . . . . . . .
  . * _ _ . . . . . . _ _ _
  . _ _ _ . * . . * . _ * _
  . _ _ _ . . . . . . _ _ _
  """

const long_drop_map = """
  . . . . . . . . . .
  . S . . _ . . _ . .
  . . . . . . . . . .
  _ _ _ _ _ _ . . . .
  _ * _ _ _ _ . _ . .
  _ _ _ _ _ _ . . . .
  _ _ _ _ _ _ . x . _
  _ _ _ _ _ _ x _ C _
  _ * _ _ _ _ x . x _
  _ _ _ _ _ _ x . x .
  _ _ _ _ _ _ . * x .
  _ _ _ _ * _ x x . .
  . . . x x x . . . .
  . _ . . _ . . _ . .
  """

const on_the_beat_map = """
  _ . . _ . . _ .
  . . x . . . . .
  . x * 0 _ . . .
  _ x _ 0 _ . S .
  . . _ 0 _ . . .
  . . x . x . . .
  _ . x * x . _ .
  . . x 1 x . . .
  . x x 2 x . . .
  _ C . * x . _ .
  . . . x . . . .
  . . _ _ _ . . .
  """

const maze_map = """
  . . x . . . x x . . . . . . . .
  . x x x * . 3 x . . _ . . _ . .
  . . . . . x . x x . . . . . . .
  . . x x x x _ * _ x . . . . . _
  . S x . _ x _ _ _ x _ . . * . _
  . . x . . . _ _ _ x . . x x C _
  . . . . . . x x . x x . . x x .
  . _ . . _ . . _ 1 . * . x _ . .
  . . . . . . . . x . x x . . . .
  . . . _ _ _ _ _ _ _ _ _ . . . .
  """

const great_wall_map = """
  . . _ . . _ .
  . x C x . . .
  . x 1 x _ _ _
  . x * . _ _ _
  . . x x _ * _
  _ . . x 2 _ _
  _ . _ x _ _ _
  _ . . x * _ _
  . . x x 0 _ _
  . . S . _ _ _
  . . . x _ _ _
  . . . . . . .
  """

const clockwork_map = """
  _ . . _ . . _ .
  . . x . . x . .
  . x * _ _ C x .
  _ . 1 0 2 x _ .
  . . _ _ 3 . . .
  . . . 2 . . . .
  _ . x * x . _ .
  . . x 1 x . . .
  . . x 0 x . . .
  _ . x d x . _ .
  . . x . x . . .
  . . _ 1 _ . . .
  _ . 0 * 2 . _ .
  . . _ _ _ . . .
  . . . . . . . .
  _ . . S . . _ .
  . . . . . . . .
  """

const skydive_map = """
  . _ _ _ . . . . . .
  . . . . . . 2 1 . .
  . . _ . . _ x x * .
  . . . . x . x . 0 .
  _ _ _ _ _ _ _ x . .
  _ _ _ _ _ * _ x S .
  _ _ _ _ _ _ _ x . .
  _ _ _ _ _ _ _ . . .
  _ _ _ _ * _ _ . _ .
  _ _ _ _ _ _ _ . . .
  _ _ x _ _ x x . . .
  _ _ _ _ _ _ _ . _ .
  _ * 3 _ _ _ _ . . .
  . . x C x . . . . .
  . . _ x . _ . . _ .
  . . . . . . . . . .
  """

const last_hiding_place_map = """
  . . . . . . . . . . . . . . . . .
  _ . . _ . . _ . . _ . x * 0 . S .
  . . x . . . . . . . . x . x x . .
  . x * _ _ x . x x x x _ 1 _ . . .
  _ . 2 1 0 . * 3 2 b . _ 0 * x _ .
  . . _ _ _ x x x x x x _ 2 _ . . .
  . . x . x . . . . . . . . . . . .
  _ x x c x . _ . . _ . . _ . . _ .
  . C 3 . x . . . . . . . . . . . .
  . . . . . . . . _ _ _ _ _ _ _ _ _
  """
