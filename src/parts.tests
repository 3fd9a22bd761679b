expect parse_cell("a1") == Cell { row: 0, column: 0 }
expect parse_cell("C12") == Cell { row: 11, column: 2 }
expect parse_fitting("B2u") == (Cell { row: 1, column: 1 }, Part.pocket)
expect shorthand(design_of(`d2/ b2\ c1<`)) == `c1< b2\ d2/`

test "other words aren't cells" {
  expect parse_cell(each("", "c", "2", "2c", "c-1", "c+1", "é1", "c99999999999999999999")) is none
}

test "other words aren't fittings" {
  expect parse_fitting(each("", "<", "u", "c2", "c<", "c2<<", "c2x")) is none
}

type Coordinate = Int where 0 <= it < 26

test "a design's shorthand reads back" (fittings: List<(Coordinate, Coordinate, Part)>) {
  design = Map.of(fittings, ((row, column, part)) => (Cell { row, column }, part))
  expect design_of(shorthand(design)) == design
}
