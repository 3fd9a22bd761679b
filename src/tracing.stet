// Three ways to look inside a run. Each starts afresh from the design, and changes nothing.
import ./batch { Batch, Wall }
import ./board { Refusal }
import ./machine { Event, Passage }
import ./outcome { Ending }
import ./parts { Cell, Design }
import ./picture { Note }
import ./report

fn describe(wall: Wall, passage: Passage) -> Text {
  match passage.event {
    :fell => if wall.has(passage.cell) { "falls" } else { "falls beside the wall" }
    :slid(side) => "slides {side}"
    :flapped(side) => "goes {side}, and flips the flap"
    :caught => "is caught, and nothing knocks it loose"
    :knocked_loose(held) => "knocks {held} loose, and goes ahead of it"
    :freed_by(knocker) => "waits until {knocker} knocks it loose"
  }
}

fn conclusion(ending: Ending) -> Text {
  match ending.place {
    :sack(town) if town == ending.address => "It ends in the {town.title} sack, where it belongs."
    :sack(town) => "It ends in the {town.title} sack, which is the wrong one."
    :pocket(cell) => "It ends in the pocket at {cell.name()}."
    :floor => "It ends on the floor."
  }
}

fn no_such_envelope(batch: Batch) -> Text { "The envelopes go from 1 to {batch.size}." }

// Draws one envelope's path, with each flap on it as that envelope found it.
pub fn follow(batch: Batch, design: Design, envelope: Int) -> Text {
  if not 1 <= envelope <= batch.size { return no_such_envelope(batch) }
  result = outcome.run(batch, design, batch.size)
  var found = copy design, notes = List<Note>()
  for passage in result.fall.passages.filter(each => each.envelope == envelope) {
    if passage.event is :flapped(side) { found[passage.cell] = :flap(side) }
    if passage.event is :freed_by(_) { _ = notes.pop() }  // This replaces the note of its capture.
    notes.push(Note { cell: passage.cell, text: describe(batch.wall, passage) })
  }

  ending = result.endings[envelope - 1]
  """
    Envelope {envelope}, for {ending.address.title}:

    {picture.draw(batch.wall, found, notes)}

    {conclusion(ending)}
    """
}

table direction(event: Event) -> Str? {
  :slid(:left) or :flapped(:left)            => "/"
  :slid(:right) or :flapped(:right)          => "\\"
  :fell or :knocked_loose(_) or :freed_by(_) => "|"
  :caught                                    => none
}

pub fn watch(batch: Batch, design: Design, cell: Cell) -> Text {
  if not batch.wall.has(cell) { fail Refusal.off_the_wall(cell) }
  fall = outcome.run(batch, design, batch.size).fall
  leaving = fall.passages.filter(each => each.cell == cell and each.event is not :caught)
  var text = if leaving.is_empty() {
    "Nothing leaves {cell.name()}."
  } else {
    "These leave {cell.name()}, in this order:\n" + picture.ledger([
      ("Envelope", leaving.map(each => "{each.envelope}")),
      ("For", leaving.map(each => "{batch.address(each.envelope).initial}")),
      ("Going", leaving.filter_map(each => direction(each.event).map(symbol => "{symbol}"))),
    ])
  }

  for held in fall.held {
    if held.cell == cell { text.add("\nEnvelope {held.envelope} stays in the pocket.") }
  }

  text
}

// Draws the wall as the first `count` envelopes leave it.
pub fn pause_after(batch: Batch, design: Design, count: Int) -> Text {
  if not 1 <= count <= batch.size { return no_such_envelope(batch) }
  result = outcome.run(batch, design, count)
  var now = copy design
  for cell, part in design {
    if part is :flap(side) and result.fall.flipped.has(cell) { now[cell] = :flap(side.opposite()) }
  }

  notes = result.fall.held
    .sorted_by(held => held.cell.column)
    .map(held => Note { cell: held.cell, text: "{held.cell.name()} holds {held.envelope}" })

  """
    After {count.with_noun("envelope")}:

    {picture.draw(batch.wall, now, notes)}

    {report.endings(result)}
    """
}
