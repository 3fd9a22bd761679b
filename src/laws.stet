// What the parts do, as the claims in machine.stet state it. None of this is built into the game.
//
// The machine keeps each flap's and pocket's state. These laws have no state, and call none of its
// code: what a part does depends only on the envelopes that reached it earlier.
import ./machine { Fall, Position }
import ./parts { Cell, Design, Part }

pub spec fn in_cell(stream: [Position], cell: Cell) -> [Position] {
  stream.filter(each => each.cell == cell)
}

// The first `count` envelopes, as they fall into the top row.
pub spec fn from_hopper(column: Size, count: Size) -> [Position] {
  range_list(0, count).map(at => Position { envelope: at + 1, cell: Cell { row: 0, column } })
}

// One row down, and some columns to the right. It wraps only so that it has a value for every
// input. The machine would panic there, and no wall is nearly so large.
pub spec fn moved(from: Position, columns: i8) -> Position {
  cell = Cell { row: from.cell.row +% 1, column: from.cell.column +% Int(columns) }
  Position { envelope: from.envelope, cell }
}

// What leaves a cell when an envelope arrives, given those that came to that cell earlier.
pub spec fn leaving(part: Part?, earlier: [Position], arrival: Position) -> [Position] {
  is_second_of_pair = earlier.size % 2 == 1
  match part {
    none => [moved(arrival, 0)]
    some(:slide(:left)) => [moved(arrival, -1)]
    some(:slide(:right)) => [moved(arrival, 1)]
    some(:flap(:left)) => [moved(arrival, if is_second_of_pair { 1 } else { -1 })]
    some(:flap(:right)) => [moved(arrival, if is_second_of_pair { -1 } else { 1 })]
    some(:pocket) if is_second_of_pair => [moved(arrival, 0), moved(earlier[earlier.size - 1], 0)]
    some(:pocket) => []
  }
}

// Whether a cell is as these arrivals leave it. After an odd number of them, a flap points the
// other way, and a pocket holds the last one. Otherwise nothing is flipped or held there.
pub spec fn is_left_by(fall: Fall, cell: Cell, part: Part?, arrivals: [Position]) -> Bool {
  is_odd = arrivals.size % 2 == 1
  fall.flipped.count_of(cell) == Int(is_odd and part is some(:flap(_)))
    and in_cell(fall.held, cell)
      == if is_odd and part is some(:pocket) { [arrivals[arrivals.size - 1]] } else { [] }
}

pub spec fn is_left_alone(before: Fall, after: Fall, cell: Cell) -> Bool {
  after.flipped.count_of(cell) == before.flipped.count_of(cell)
    and in_cell(after.held, cell) == in_cell(before.held, cell)
}

// What comes out below a row, in order, when a stream falls into it.
pub spec fn below_row(design: Design, stream: [Position]) -> [Position] {
  last = stream.last() else return []
  earlier = stream[..stream.size - 1]
  below_row(design, earlier) + leaving(design.get(last.cell), in_cell(earlier, last.cell), last)
}

pub spec fn below_rows(design: Design, stream: [Position], rows: Int) -> [Position] {
  if rows <= 0 { stream } else { below_row(design, below_rows(design, stream, rows - 1)) }
}

// The envelopes that reach a cell, in order, when a stream falls from the top of a wall.
pub spec fn visitors(design: Design, stream: [Position], rows: Int, cell: Cell) -> [Position] {
  if 0 <= cell.row < rows { in_cell(below_rows(design, stream, cell.row), cell) } else { [] }
}

proof fn same_below_row(a: Design, b: Design, stream: [Position]) {
  require a == b

  claim below_row(a, stream) == below_row(b, stream)

  if not stream.is_empty() { same_below_row(a, b, stream[..stream.size - 1]) }
}

pub proof fn same_below_rows(a: Design, b: Design, stream: [Position], rows: Int) {
  require a == b

  claim below_rows(a, stream, rows) == below_rows(b, stream, rows)

  if rows > 0 {
    same_below_rows(a, b, stream, rows - 1)
    same_below_row(a, b, below_rows(a, stream, rows - 1))
  }
}

proof fn prefix_below_row(design: Design, start: [Position], stream: [Position]) {
  require start.is_prefix_of(stream)

  claim below_row(design, start).is_prefix_of(below_row(design, stream))

  if start.size < stream.size { prefix_below_row(design, start, stream[..stream.size - 1]) }
}

// Later envelopes only add to what comes out, and never change what came out before them.
pub proof fn prefix_below_rows(design: Design, start: [Position], stream: [Position], rows: Int) {
  require start.is_prefix_of(stream)

  claim below_rows(design, start, rows).is_prefix_of(below_rows(design, stream, rows))

  if rows > 0 {
    prefix_below_rows(design, start, stream, rows - 1)
    prefix_below_row(
      design,
      below_rows(design, start, rows - 1),
      below_rows(design, stream, rows - 1),
    )
  }
}
