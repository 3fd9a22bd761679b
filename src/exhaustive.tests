// A second way to find par, which is quick enough for the real walls and has none of the solver's
// shortcuts. It drops one envelope at a time, and tries everything in a cell when the first one
// gets there. It gives up on a design only when an envelope has gone astray.
//
// It calls neither the solver nor the machine, so that it can't share their mistakes.
import ./batch { Batch }

type Slot = undecided | empty | slide(step: Int) | flap(step: Int) | pocket(held: Int?)

type Falling { envelope: Int, row: Int, column: Int }

type Trial {
  batch: read Batch,
  slots: List<Slot>,  // row by row
  spare: [Int; 3],    // slides, flaps and pockets
  budget: Int,
  loose: List<Falling> = [],  // knocked out of pockets, with the lowest last
  dropped: Int = 0,
}

// Each part, after its index in `spare`.
const choices: List<(Int, Slot)> = [
  (0, :slide(-1)),
  (0, :slide(1)),
  (1, :flap(-1)),
  (1, :flap(1)),
  (2, :pocket(none)),
]

// Whether any design from the supply, of `budget` parts at most, sorts a batch.
pub fn can_sort(batch: Batch, budget: Int) -> Bool {
  var trial = Trial {
    batch,
    slots: List.filled(batch.wall.rows * batch.wall.sacks.size, Slot.undecided),
    spare: [batch.supply.slides, batch.supply.flaps, batch.supply.pockets],
    budget,
  }

  trial.drop_next()
}

// Expects that `par` parts can sort a batch, and that fewer can't.
pub fn expect_par(batch: Batch, par: Size) {
  expect can_sort(batch, par)
  expect par == 0 or not can_sort(batch, par - 1)
}

// Each of these methods says whether the rest of the run can end with the batch sorted. If it
// can't, the trial is left as it was.
fn Trial.drop_next(edit self) -> Bool {
  if @loose.pop() is some(next) {
    if @fall(next) { return true }
    @loose.push(next)
    return false
  }

  if @dropped == @batch.size { return not @slots.any(slot => slot is :pocket(some(_))) }
  @dropped += 1
  if @fall(Falling { envelope: @dropped - 1, row: 0, column: @batch.wall.hopper }) { return true }
  @dropped -= 1
  false
}

fn Trial.fall(edit self, now: Falling) -> Bool {
  columns = @batch.wall.sacks.size
  if not 0 <= now.column < columns { return false }
  if now.row == @batch.wall.rows {
    address = @batch.pattern[now.envelope % @batch.pattern.size]
    return @batch.wall.sacks[now.column] == address and @drop_next()
  }

  at = now.row * columns + now.column
  found = @slots[at]
  below = Falling { ..now, row: now.row + 1 }
  is_sorted = match found {
    :undecided => @try_each_part(at, now)
    :empty => @fall(below)
    :slide(step) => @fall(Falling { ..below, column: now.column + step })
    :flap(step) => {
      @slots[at] = :flap(-step)
      @fall(Falling { ..below, column: now.column + step })
    }
    :pocket(none) => {
      @slots[at] = :pocket(now.envelope)
      @drop_next()
    }
    :pocket(some(held)) => {
      @slots[at] = :pocket(none)
      @loose.push(Falling { ..below, envelope: held })
      if @fall(below) { return true }
      _ = @loose.pop()
      false
    }
  }

  @slots[at] = found
  is_sorted
}

fn Trial.try_each_part(edit self, at: Int, now: Falling) -> Bool {
  @slots[at] = :empty
  if @fall(now) { return true }
  if @budget <= 0 { return false }
  for (kind, part) in choices {
    if @spare[kind] == 0 { continue }
    @slots[at] = part
    @spare[kind] -= 1
    @budget -= 1
    if @fall(now) { return true }
    @spare[kind] += 1
    @budget += 1
  }

  false
}
