test "each symbol is read as its square" {
  block = Block.from_rows(["#%._,TYWH=19az"])
  expected: List<Square> = [
    :open(:asphalt),
    :open(:brick),
    :open(:concrete),
    :open(:dirt),
    :open(:grass),
    :tree(:concrete),
    :tree(:grass),
    :water_stop,
    :home,
    :fence,
    :building(1),
    :building(9),
    :building(10),
    :building(35),
  ]
  for x, square in expected {
    expect block.at(Spot { x, y: 0 }) == square
    expect block.is_walkable(Spot { x, y: 0 }) == (x <= 8)
  }
}

expect Square.home.surface() == :concrete and Square.water_stop.surface() == :concrete
expect Square.tree(:grass).height_meters() == 8 and Square.building(35).height_meters() == 105

test "short rows and everything off the map are blank" {
  block = Block.from_rows([".", "..H"])
  expect block.columns == 3 and block.rows == 2 and block.home == Spot { x: 2, y: 1 }
  (x, y) = each((1, 0), (-1, 1), (3, 0), (0, 2), (0, -1))
  expect block.at(Spot { x, y }) is :blank and not block.is_walkable(Spot { x, y })
}

test "a map needs exactly one home, and only known symbols" {
  expect Block.from_rows([]) fails :no_home
  expect Block.from_rows(["..."]) fails :no_home
  expect Block.from_rows(["H.", ".H"]) fails :second_home(Spot { x: 1, y: 1 })
  expect Block.from_rows(["H.é"]) fails :unknown_symbol(Spot { x: 2, y: 0 }, 'é')
  expect Block.from_rows(["H0"]) fails :unknown_symbol(Spot { x: 1, y: 0 }, '0')
}
