import ./model { Model }
import ./parts { Part, design_of }

// Returns each envelope that leaves the bottom, with its column. The hopper is above column c.
fn landings(shorthand: Str, count: Size) -> Text {
  fall = drop(design_of(shorthand), 2, 4, count)
  fall.falling.map(each => "{each.envelope}{parts.column_name(each.cell.column)}").join(" ")
}

expect landings("", 0) == ""
expect landings("", 2) == "1c 2c"
expect landings(`c1/ b2/`, 2) == "1a 2a"
expect landings("c1<", 3) == "1b 2d 3b"
expect landings("c1>", 3) == "1d 2b 3d"
expect landings("c1U", 4) == "2c 1c 4c 3c"
expect landings("c1U c2U", 4) == "1c 2c 3c 4c"
expect landings(`c1< b2U d2/ c3/`, 4) == "2b 3b 1b 4b"

test "an odd envelope stays in its pocket" {
  fall = drop(design_of("c2U"), 2, 4, 3)
  expect fall.held == [Position { envelope: 3, cell: Cell { row: 1, column: 2 } }]
}

const model_rows = 6

type Count = Int where 0 <= it <= 40

test "the machine agrees with a model" (cells: [Part?; 30], count: Count) {
  var design = Design()
  for at, cell in cells {
    if cell is some(part) { design[Cell { row: at / 5, column: at % 5 }] = part }
  }

  model = Model.after(design, 2, model_rows, count)
  fall = drop(design, 2, model_rows, count)
  expect fall.falling.map(each => (each.envelope, each.cell.column)) == model.landed
  expect Map.of(fall.held, each => (each.cell, each.envelope)) == model.pockets
  expect fall.passages == model.passages.sorted_by(each => each.cell.row)
  for cell, part in design {
    expect fall.flipped.has(cell) == (model.design.get(cell) != part)
  }
}
