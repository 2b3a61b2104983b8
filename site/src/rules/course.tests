test "a map places each thing by its row and column" {
  map = """
    . x C
    * S b
    . 3 .
    """
  course = Course.read(map, 3, 6, 250)
  expect course.checkpoint == Block { x: 5, y: 6 }
  expect course.drops == [Block { x: 3, y: 7 }, Block { x: 5, y: 7 }]
  expect course.bits == [
    Bit { block: Block { x: 4, y: 6 }, rhythm: :jammed },
    Bit { block: Block { x: 5, y: 7 }, rhythm: :pulsing(1) },
    Bit { block: Block { x: 4, y: 8 }, rhythm: :pulsing(3) },
  ]
}
