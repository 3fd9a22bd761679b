// Runs a batch, and only then reads the addresses to see how it went.
import ./batch { Batch, Town, Wall }
import ./laws
import ./machine { Fall }
import ./parts { Cell, Design }

pub type Place = sack(Town) | pocket(Cell) | floor

pub type Verdict = delivered | missorted | stuck | spilled

pub data Ending { address: Town, place: Place }

pub fn Ending.verdict(self) -> Verdict {
  match @place {
    :sack(town) => if town == @address { :delivered } else { :missorted }
    :pocket(_) => :stuck
    :floor => :spilled
  }
}

// Envelope n's ending is at index n - 1.
pub data Outcome { fall: Fall, endings: List<Ending>, is_hopper_empty: Bool }

pub fn Outcome.total(self, verdict: Verdict) -> Size {
  @endings.count(ending => ending.verdict() == verdict)
}

pub fn Outcome.is_astray(self, ending: Ending) -> Bool {
  match ending.verdict() {
    :delivered => false
    :stuck => @is_hopper_empty
    :missorted | :spilled => true
  }
}

fn place_under(wall: Wall, column: Int) -> Place {
  if wall.sack_under(column) is some(town) { :sack(town) } else { :floor }
}

fn place_of(wall: Wall, fall: Fall, envelope: Int) -> Place {
  proved require fall.copies(envelope) == 1
  claim every each in fall.held {
    if each.envelope == envelope { result == :pocket(each.cell) }
  }

  claim every each in fall.falling {
    if each.envelope == envelope { result == place_under(wall, each.cell.column) }
  }

  if fall.held.first_where(each => each.envelope == envelope) is some(held) {
    return :pocket(held.cell)
  }

  landed = fall.falling.first_where(each => each.envelope == envelope) else panic("a lost envelope")
  place_under(wall, landed.cell.column)
}

// Drops the first `count` envelopes of a batch.
pub fn run(batch: Batch, design: Design, count: Size) -> Outcome {
  // Each envelope is in just one place, and the totals match.
  claim every envelope in 1..=count { result.fall.copies(envelope) == 1 }
  claim result.endings.size == count
  claim result.total(:delivered)
      + result.total(:missorted)
      + result.total(:stuck)
      + result.total(:spilled)
    == count

  // Each ending is that of its own envelope.
  claim result.fall == machine.drop(design, batch.wall.hopper, batch.wall.rows, count)
  claim every at, ending in result.endings {
    ending.address == batch.address(at + 1)
      and ending.place == place_of(batch.wall, result.fall, at + 1)
  }

  // An envelope ends in the very pocket that holds it, or in whatever it comes down on.
  claim every each in result.fall.held {
    result.endings.get(each.envelope - 1) is some(ending)
      and ending.place == :pocket(each.cell)
      and ending.verdict() == :stuck
  }

  claim every each in result.fall.falling {
    result.endings.get(each.envelope - 1) is some(ending)
      and match batch.wall.sack_under(each.cell.column) {
        none => ending.place == :floor and ending.verdict() == :spilled
        some(town) => ending.place == :sack(town)
          and ending.verdict()
            == if town == batch.address(each.envelope) { :delivered } else { :missorted }
      }
  }

  // An envelope in a pocket is only waiting, until the whole batch has dropped.
  claim every ending in result.endings {
    result.is_astray(ending) == match ending.place {
      :sack(town) => town != ending.address
      :pocket(_) => count >= batch.size
      :floor => true
    }
  }

  fall = machine.drop(design, batch.wall.hopper, batch.wall.rows, count)
  endings = List.filled_by(count, at => Ending {
    address: batch.address(at + 1),
    place: place_of(batch.wall, fall, at + 1),
  })

  prove every each in fall.held { 1 <= each.envelope <= count } by {
    prove fall.copies(each.envelope) > 0
  }

  prove every each in fall.falling { 1 <= each.envelope <= count } by {
    prove fall.copies(each.envelope) > 0
  }

  Outcome { fall, endings, is_hopper_empty: count >= batch.size }
}

pub fn sorts(batch: Batch, design: Design) -> Bool {
  // Nothing is left in a pocket, and all that comes out lands in the sack that it's addressed to.
  spec fall = machine.drop(design, batch.wall.hopper, batch.wall.rows, batch.size)
  claim result
    == (fall.held.is_empty() and every each in fall.falling {
      batch.wall.sack_under(each.cell.column) == batch.address(each.envelope)
    })

  outcome = run(batch, design, batch.size)

  // These steps pair each envelope in the fall with its ending, and each ending with an envelope.
  prove every each in fall.held { 1 <= each.envelope <= batch.size } by {
    prove fall.copies(each.envelope) > 0
  }

  prove every each in fall.falling { 1 <= each.envelope <= batch.size } by {
    prove fall.copies(each.envelope) > 0
  }

  prove every each in fall.held { outcome.endings[each.envelope - 1].place is :pocket(_) }
  prove every each in fall.falling {
    outcome.endings[each.envelope - 1].place == place_under(batch.wall, each.cell.column)
  }

  prove every at, _ in outcome.endings {
    not fall.held.is_empty() or any each in fall.falling { each.envelope == at + 1 }
  }

  outcome.endings.all(ending => ending.verdict() == :delivered)
}

pub proof fn no_part_can_read(a: Batch, b: Batch, design: Design, count: Size) {
  require a.wall == b.wall

  claim run(a, design, count).fall == run(b, design, count).fall
  claim every at in 0..count {
    run(a, design, count).endings[at].place == run(b, design, count).endings[at].place
  }
}

// A wall that sorts the batch has no envelope astray, wherever it's paused.
pub proof fn sorting_wall_has_no_strays(batch: Batch, design: Design, count: Size) {
  require sorts(batch, design), count <= batch.size

  spec paused = run(batch, design, count)
  claim every ending in paused.endings { not paused.is_astray(ending) }

  // Whatever has come out by the pause comes out in the same place in the whole run.
  dropped = laws.from_hopper(batch.wall.hopper, count)
  whole = laws.from_hopper(batch.wall.hopper, batch.size)
  laws.prefix_below_rows(design, dropped, whole, batch.wall.rows)
}

// Two designs are equal if they have the same parts, whichever were fitted first.
pub proof fn order_of_fitting_is_ignored(batch: Batch, a: Design, b: Design) {
  require a == b

  claim sorts(batch, a) == sorts(batch, b)

  stream = laws.from_hopper(batch.wall.hopper, batch.size)
  laws.same_below_rows(a, b, stream, batch.wall.rows)
}
