// How envelopes fall through a design. An envelope is only a number here, which counts from 1 in
// the order that they leave the hopper. This module knows nothing of addresses or sacks.
//
// Nothing ever moves up, so a row's work depends only on what falls into it, and in what order.
// The whole stream is therefore taken through one row at a time. Beside the wall there are no
// parts, so an envelope that slides off an edge just keeps falling.
import ./laws { in_cell, is_left_alone, is_left_by }
import ./parts { Cell, Design, Side }

pub data Position { envelope: Int, cell: Cell }

pub type Event =
  | fell
  | slid(Side)
  | flapped(Side)
  | caught
  | knocked_loose(held: Int)
  | freed_by(knocker: Int)

pub data Passage { envelope: Int, cell: Cell, event: Event }

// A stream of envelopes, some way down the wall.
pub data Fall {
  falling: List<Position>,  // in the order that they reach the next row
  held: List<Position> = [],
  flipped: List<Cell> = [],      // the flaps that now point the other way
  passages: List<Passage> = [],  // by row, and then by time
}

// In how many places an envelope is.
pub spec fn Fall.copies(self, envelope: Int) -> Int {
  @falling.count(each => each.envelope == envelope) + @held.count(each => each.envelope == envelope)
}

pub fn from_hopper(column: Int, count: Size) -> Fall {
  claim result.falling.size == count and result.held.is_empty()
  claim every envelope: Int { result.copies(envelope) == Int(1 <= envelope <= count) }
  claim result.flipped.is_empty()
  claim every at, each in result.falling {
    each.envelope == at + 1 and each.cell == Cell { row: 0, column }
  }

  var falling = List<Position>()
  for dropped in 0..count {
    falling.push(Position { envelope: dropped + 1, cell: Cell { row: 0, column } })
  }

  Fall { falling }
}

// The cells that a stream falls into, each once.
pub fn busy_cells(stream: [Position]) -> List<Cell> { Set.of(stream.map(each => each.cell)).keys() }

fn Position.below(self, step: Int) -> Position {
  Position { envelope: @envelope, cell: Cell { row: @cell.row + 1, column: @cell.column + step } }
}

fn Fall.record(edit self, position: Position, event: Event) {
  @passages.push(Passage { envelope: position.envelope, cell: position.cell, event })
}

// Flips a flap, and returns the side that it pointed to.
fn Fall.flip(edit self, cell: Cell, first: Side) -> Side {
  at = @flipped.find(cell) else {
    @flipped.push(cell)
    return first
  }

  _ = @flipped.swap_remove(at)
  first.opposite()
}

// This and its callers are inline so that `drop`'s limits can rule out an overflow in them.
inline fn Fall.enter_pocket(edit self, arrival: Position) {
  at = @held.find_where(each => each.cell == arrival.cell) else {
    @held.push(arrival)
    @record(arrival, :caught)
    return
  }

  loose = @held.remove(at)
  @falling.push(arrival.below(0))
  @falling.push(loose.below(0))
  @record(arrival, :knocked_loose(loose.envelope))
  @record(loose, :freed_by(arrival.envelope))
}

inline fn Fall.enter_cell(edit self, design: Design, arrival: Position) {
  claim @falling.size + @held.size == old @falling.size + old @held.size + 1
  claim every envelope: Int {
    @copies(envelope) == (old self).copies(envelope) + Int(envelope == arrival.envelope)
  }

  // The part there obeys its law, and no other part is disturbed.
  spec part = design.get(arrival.cell)
  claim every earlier: List<Position> {
    if is_left_by(old self, arrival.cell, part, earlier) {
      @falling == old @falling + laws.leaving(part, earlier, arrival)
        and is_left_by(self, arrival.cell, part, earlier + [arrival])
    }
  }

  claim every cell: Cell { cell == arrival.cell or is_left_alone(old self, self, cell) }
  claim every each in @falling {
    (old @falling).has(each)
      or (each.cell.row == arrival.cell.row + 1
        and -1 <= each.cell.column - arrival.cell.column <= 1)
  }

  match design.get(arrival.cell) {
    none => {
      @falling.push(arrival.below(0))
      @record(arrival, :fell)
    }
    some(:slide(side)) => {
      @falling.push(arrival.below(side.step))
      @record(arrival, :slid(side))
    }
    some(:flap(first)) => {
      side = @flip(arrival.cell, first)
      @falling.push(arrival.below(side.step))
      @record(arrival, :flapped(side))
    }
    some(:pocket) => @enter_pocket(arrival)
  }
}

// A stream spreads by one column a row at most, which is why its cells can't overflow.
spec fn is_within(stream: [Position], limit: Int) -> Bool {
  every each in stream {
    each.cell.row <= limit and -limit <= each.cell.column <= limit
  }
}

pub inline fn Fall.cross_row(edit self, design: Design) {
  claim @falling.size + @held.size == old @falling.size + old @held.size
  claim every envelope: Int { @copies(envelope) == (old self).copies(envelope) }

  // The parts that the stream falls into obey their laws, if they start as they were fitted.
  spec is_fresh = every each in old @falling { is_left_by(old self, each.cell, none, []) }
  claim if is_fresh { @falling == laws.below_row(design, old @falling) }
  claim every cell: Cell {
    if in_cell(old @falling, cell).is_empty() {
      is_left_alone(old self, self, cell)
    } else if is_fresh {
      is_left_by(self, cell, design.get(cell), in_cell(old @falling, cell))
    }
  }

  claim every row: Int {
    if every each in old @falling { each.cell.row == row } {
      every each in @falling { each.cell.row == row + 1 }
    }
  }

  claim every limit: Int {
    if is_within(old @falling, limit) { is_within(@falling, limit + 1) }
  }

  arrivals = replace(edit @falling, [])
  for at, arrival in arrivals {
    invariant every envelope: Int {
      @copies(envelope) + arrivals[at..].count(each => each.envelope == envelope)
        == (old self).copies(envelope)
    }

    invariant if is_fresh { @falling == laws.below_row(design, arrivals[..at]) }
    invariant every cell: Cell {
      if in_cell(arrivals[..at], cell).is_empty() {
        is_left_alone(old self, self, cell)
      } else if is_fresh {
        is_left_by(self, cell, design.get(cell), in_cell(arrivals[..at], cell))
      }
    }

    @enter_cell(design, arrival)
  }
}

// Drops `count` envelopes from a hopper above a column, through `rows` rows.
pub fn drop(design: Design, hopper: Size, rows: Size, count: Size) -> Fall {
  claim never panics

  // No envelope is lost, doubled or invented.
  claim result.falling.size + result.held.size == count
  claim every envelope: Int { result.copies(envelope) == Int(1 <= envelope <= count) }

  // What comes out, and how each flap and pocket is left, is just what the laws say.
  spec stream = laws.from_hopper(hopper, count)
  claim result.falling == laws.below_rows(design, stream, rows)
  claim every cell: Cell {
    is_left_by(result, cell, design.get(cell), laws.visitors(design, stream, rows, cell))
  }

  // Only a pocket holds an envelope, and never two.
  claim every each in result.held {
    design.get(each.cell) == :pocket and result.held.count(other => other.cell == each.cell) == 1
  }

  var fall = from_hopper(hopper, count)
  for row in 0..rows {
    invariant fall.falling == laws.below_rows(design, stream, row)
    invariant every each in fall.falling { each.cell.row == row }
    invariant is_within(fall.falling, hopper + row)
    invariant every cell: Cell {
      is_left_by(fall, cell, design.get(cell), laws.visitors(design, stream, row, cell))
    }

    prove every cell: Cell { cell.row == row or in_cell(fall.falling, cell).is_empty() }
    fall.cross_row(design)
  }

  fall
}
