import ./parts { Part, design_of }

// Returns each envelope that leaves the bottom, with its column. The hopper is above column c.
fn landings(shorthand: Str, count: Size) -> Text {
  fall = drop(design_of(shorthand), 2, 4, count)
  fall.falling.map(each => "{each.envelope}{parts.column_name(each.cell.column)}").join(" ")
}

expect landings("", 0) == ""
expect landings("", 2) == "1c 2c"
expect landings(`c1/ b2/`, 2) == "1a 2a"
expect landings("c1<", 3) == "1b 2d 3b"
expect landings("c1>", 3) == "1d 2b 3d"
expect landings("c1U", 4) == "2c 1c 4c 3c"
expect landings("c1U c2U", 4) == "1c 2c 3c 4c"
expect landings(`c1< b2U d2/ c3/`, 4) == "2b 3b 1b 4b"

test "an odd envelope stays in its pocket" {
  fall = drop(design_of("c2U"), 2, 4, 3)
  expect fall.held == [Position { envelope: 3, cell: Cell { row: 1, column: 2 } }]
}

// A model that follows one envelope at a time, as someone in front of the wall would.
type Model {
  design: Design,
  pockets: Map<Cell, Int> = Map(),
  landed: List<(Int, Int)> = [],
  visits: Set<(Int, Cell)> = Set(),
}

const model_rows = 6

fn Model.follow(edit self, envelope: Int, row: Int, column: Int) {
  if row == model_rows {
    @landed.push((envelope, column))
    return
  }

  cell = Cell { row, column }
  @visits.add((envelope, cell))
  match @design.get(cell) {
    none => @follow(envelope, row + 1, column)
    some(:slide(:left)) => @follow(envelope, row + 1, column - 1)
    some(:slide(:right)) => @follow(envelope, row + 1, column + 1)
    some(:flap(:left)) => {
      @design[cell] = :flap(:right)
      @follow(envelope, row + 1, column - 1)
    }
    some(:flap(:right)) => {
      @design[cell] = :flap(:left)
      @follow(envelope, row + 1, column + 1)
    }
    some(:pocket) => if @pockets.swap_remove(cell) is some(held) {
      @follow(envelope, row + 1, column)
      @follow(held, row + 1, column)
    } else {
      @pockets[cell] = envelope
    }
  }
}

type Count = Int where 0 <= it <= 40

test "the machine agrees with a model" (cells: [Part?; 30], count: Count) {
  var design = Design()
  for at, cell in cells {
    if cell is some(part) { design[Cell { row: at / 5, column: at % 5 }] = part }
  }

  var model = Model { design }
  for envelope in 1..=count { model.follow(envelope, 0, 2) }

  fall = drop(design, 2, model_rows, count)
  expect fall.falling.map(each => (each.envelope, each.cell.column)) == model.landed
  expect Map.of(fall.held, each => (each.cell, each.envelope)) == model.pockets
  expect Set.of(fall.passages.map(each => (each.envelope, each.cell))) == model.visits
  for cell, part in design {
    expect fall.flipped.has(cell) == (model.design.get(cell) != part)
  }
}
