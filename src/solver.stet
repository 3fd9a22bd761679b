// Finds a design with the fewest parts, by trying every design within a budget that grows.
import ./batch { Batch, Town, used }
import ./machine { Fall, Position }
import ./parts { Cell, Design, Kind }

type Search {
  batch: read Batch,
  budget: Int,
  design: Design = Map(),
  // Streams that have been tried, each with the count of each kind of part that made it.
  tried: Set<(List<Position>, List<Size>)> = Set(),
}

pub fn smallest_design(batch: Batch) -> Design? {
  stream = machine.from_hopper(batch.wall.hopper, batch.size).falling
  for budget in 0..=Kind.all.sum(kind => batch.supply.count(kind)) {
    var search = Search { batch, budget }
    if search.finish(stream) { return search.design }
  }

  none
}

fn Search.spare(self, kind: Kind) -> Int { @batch.supply.count(kind) - used(@design, kind) }

// Returns a lower bound on the parts that a stream still needs, or none if it can't be sorted.
fn Search.parts_needed(self, stream: [Position]) -> Int? {
  wall = @batch.wall

  // Every column that some envelope has to leave needs a part.
  var must_leave = List.filled(wall.columns(), false)
  var addresses = List<(Int, Town)>()
  for each in stream {
    column = each.cell.column
    address = @batch.address(each.envelope)
    goal = try wall.sacks.find(address)
    if not 0 <= column < wall.columns() { return none }
    if (goal - column).abs() > wall.rows - each.cell.row { return none }
    for crossed in min(column, goal)..=max(column, goal) {
      if crossed != goal { must_leave[crossed] = true }
    }

    addresses.push_unique((column, address))
  }

  // Only a flap can part two envelopes that share a column.
  spare_flaps = @spare(:flap)
  for column in 0..wall.columns() {
    if addresses.count(each => each.0 == column) - 1 > spare_flaps { return none }
  }

  must_leave.count(must => must)
}

// Adds rows below those that made `stream`, until it's sorted. If that can't be done, it returns
// false and leaves the design as it was.
fn Search.finish(edit self, stream: [Position]) -> Bool {
  needed = @parts_needed(stream) else return false
  if needed == 0 { return true }
  if @design.size + needed > @budget { return false }
  if not @tried.add((copy stream, Kind.all.map(kind => used(@design, kind)))) { return false }

  @fill_row(stream, machine.busy_cells(stream), is_bare: true)
}

// Tries each way to fill `cells`, which are what's left of the row that `stream` falls into.
fn Search.fill_row(edit self, stream: [Position], cells: [Cell], is_bare: Bool) -> Bool {
  cell = cells.first() else {
    // A bare row never helps, since all that's below it could move up.
    if is_bare { return false }
    var fall = Fall { falling: copy stream }
    fall.cross_row(@design)
    return fall.held.is_empty() and @finish(fall.falling)
  }

  if @fill_row(stream, cells[1..], is_bare) { return true }
  if @design.size == @budget { return false }
  for part in parts.all_parts {
    if @spare(part.kind()) == 0 { continue }
    @design[cell] = part
    if @fill_row(stream, cells[1..], is_bare: false) { return true }
    _ = @design.swap_remove(cell)
  }

  false
}
