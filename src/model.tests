// A model that follows one envelope at a time, as someone in front of the wall would.
import ./machine { Event, Passage }
import ./parts { Cell, Design }

pub data Model {
  design: Design,  // with each flap as it points now
  rows: Int,
  pockets: Map<Cell, Int> = Map(),
  landed: List<(Int, Int)> = [],  // each envelope, with its column
  passages: List<Passage> = [],   // in the order that they happened
}

pub fn Model.after(design: Design, hopper: Int, rows: Int, count: Int) -> Model {
  var model = Model { design, rows }
  for envelope in 1..=count { model.follow(envelope, 0, hopper) }
  model
}

fn Model.follow(edit self, envelope: Int, row: Int, column: Int) {
  if row == @rows {
    @landed.push((envelope, column))
    return
  }

  cell = Cell { row, column }
  match @design.get(cell) {
    none => @leave(envelope, cell, :fell, column)
    some(:slide(:left)) => @leave(envelope, cell, :slid(:left), column - 1)
    some(:slide(:right)) => @leave(envelope, cell, :slid(:right), column + 1)
    some(:flap(:left)) => {
      @design[cell] = :flap(:right)
      @leave(envelope, cell, :flapped(:left), column - 1)
    }
    some(:flap(:right)) => {
      @design[cell] = :flap(:left)
      @leave(envelope, cell, :flapped(:right), column + 1)
    }
    some(:pocket) => if @pockets.swap_remove(cell) is some(held) {
      @leave(envelope, cell, :knocked_loose(held), column)
      @leave(held, cell, :freed_by(envelope), column)
    } else {
      @pockets[cell] = envelope
      @passages.push(Passage { envelope, cell, event: :caught })
    }
  }
}

fn Model.leave(edit self, envelope: Int, cell: Cell, event: Event, to_column: Int) {
  @passages.push(Passage { envelope, cell, event })
  @follow(envelope, cell.row + 1, to_column)
}
