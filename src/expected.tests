// What the game should print about a run, worked out from the model. None of this calls the code
// that runs a batch, looks up an address or draws anything.
import ./batch { Batch, Town }
import ./model { Model }
import ./parts { Cell, Design, Part }

pub table symbol(part: Part?) -> Str {
  none                 => "."
  some(:slide(:left))  => "/"
  some(:slide(:right)) => "\\"
  some(:flap(:left))   => "<"
  some(:flap(:right))  => ">"
  some(:pocket)        => "U"
}

fn letter(column: Int) -> Text { "abcdefghij"[column..column + 1] }

pub fn name(cell: Cell) -> Text { "{letter(cell.column)}{cell.row + 1}" }

fn address(batch: Batch, envelope: Int) -> Town {
  batch.pattern[(envelope - 1) % batch.pattern.size]
}

fn dropped(batch: Batch, design: Design, count: Int) -> Model {
  Model.after(design, batch.wall.hopper, batch.wall.rows, count)
}

type End = own_sack(Town) | wrong_sack(Town) | pocket(Cell) | floor

fn end_of(batch: Batch, model: Model, envelope: Int) -> End {
  for cell, held in model.pockets {
    if held == envelope { return :pocket(cell) }
  }

  for column, sack in batch.wall.sacks {
    if sack is some(town) and model.landed.has((envelope, column)) {
      return if town == address(batch, envelope) { :own_sack(town) } else { :wrong_sack(town) }
    }
  }

  :floor
}

pub fn first_stray(batch: Batch, design: Design) -> Int? {
  model = dropped(batch, design, batch.size)
  for envelope in 1..=batch.size {
    if end_of(batch, model, envelope) is not :own_sack(_) { return envelope }
  }

  none
}

// Each note circles its cell, and is written beside its row.
pub fn wall(batch: Batch, design: Design, notes: Map<Cell, Text> = Map()) -> Text {
  var text = "   ", floor = "    _"
  for column, sack in batch.wall.sacks {
    text.add("   {letter(column)}")
    floor.add(if sack is some(town) { "[{town.initial}]_" } else { "____" })
  }

  text.add("\n      {"    ".repeat(batch.wall.hopper)}V\n")
  for row in 0..batch.wall.rows {
    var line = "  {row + 1}  "
    for column in 0..batch.wall.sacks.size {
      cell = Cell { row, column }
      mark = symbol(design.get(cell))
      line.add(if notes.has(cell) { "({mark}) " } else { " {mark}  " })
    }

    noted = notes.keys().filter(cell => cell.row == row).sorted_by(cell => cell.column)
    line.add("  " + noted.map(cell => notes[cell]).join(", "))
    text.add("{line.trim_end()}\n")
  }

  text + floor
}

// Each column has a word for each label.
fn ledger(labels: [Str], columns: [List<Text>]) -> Text {
  var lines = labels.map(label => label.pad_end("Envelope".size))
  for column in columns {
    for at in 0..lines.size { lines[at].add(column[at].pad_start(column[0].size + 2)) }
  }

  lines.map(line => line.trim_end()).join("\n")
}

// Where each of the first `count` envelopes ended, and the totals.
pub fn endings(batch: Batch, design: Design, count: Int) -> Text {
  model = dropped(batch, design, count)
  var columns = List<List<Text>>(), totals = [0; 4]
  for envelope in 1..=count {
    (total, mark) = match end_of(batch, model, envelope) {
      :own_sack(town) => (0, town.initial)
      :wrong_sack(town) => (1, town.initial)
      :pocket(_) => (2, "U")
      :floor => (3, "_")
    }

    totals[total] += 1
    is_waiting = total == 2 and count < batch.size
    astray = if total == 0 or is_waiting { "" } else { "x" }
    columns.push(["{envelope}", address(batch, envelope).initial, mark, astray])
  }

  labels = ["Envelope", "For", "Ended", "Astray"]
  ledger(labels[..if columns.any(column => column.has("x")) { 4 } else { 3 }], columns)
    + "\n\nOf {count}: {totals[0]} sorted, {totals[1]} in a wrong sack, "
    + "{totals[2]} in a pocket (U), {totals[3]} on the floor (_)."
}

pub fn envelope_trace(batch: Batch, design: Design, envelope: Int) -> Text {
  model = dropped(batch, design, batch.size)
  var shown = copy design, notes = Map<Cell, Text>()
  for passage in model.passages {
    if passage.envelope != envelope { continue }
    if passage.event is :flapped(side) { shown[passage.cell] = :flap(side) }
    notes[passage.cell] = match passage.event {
      :fell if 0 <= passage.cell.column < batch.wall.sacks.size => "falls"
      :fell => "falls beside the wall"
      :slid(side) => "slides {side}"
      :flapped(side) => "goes {side}, and flips the flap"
      :caught => "is caught, and nothing knocks it loose"
      :knocked_loose(held) => "knocks {held} loose, and goes ahead of it"
      :freed_by(knocker) => "waits until {knocker} knocks it loose"
    }
  }

  end = match end_of(batch, model, envelope) {
    :own_sack(town) => "in the {town.title} sack, where it belongs"
    :wrong_sack(town) => "in the {town.title} sack, which is the wrong one"
    :pocket(cell) => "in the pocket at {name(cell)}"
    :floor => "on the floor"
  }

  heading = "Envelope {envelope}, for {address(batch, envelope).title}:"
  "{heading}\n\n{wall(batch, shown, notes)}\n\nIt ends {end}."
}

pub fn cell_trace(batch: Batch, design: Design, cell: Cell) -> Text {
  model = dropped(batch, design, batch.size)
  var columns = List<List<Text>>()
  for passage in model.passages.filter(each => each.cell == cell) {
    going = match passage.event {
      :caught => continue
      :slid(side) | :flapped(side) => symbol(:slide(side))
      else => "|"
    }

    columns.push(["{passage.envelope}", address(batch, passage.envelope).initial, going])
  }

  stays = model.pockets.get(cell).map(held => "\nEnvelope {held} stays in the pocket.") else ""
  if columns.is_empty() { return "Nothing leaves {name(cell)}.{stays}" }
  "These leave {name(cell)}, in this order:\n{ledger(["Envelope", "For", "Going"], columns)}{stays}"
}

pub fn counted(count: Int, noun: Str) -> Text {
  if count == 1 { "1 {noun}" } else { "{count} {noun}s" }
}

pub fn pause(batch: Batch, design: Design, count: Int) -> Text {
  model = dropped(batch, design, count)
  notes = Map.of_pairs(model.pockets.map((cell, held) => (cell, "{name(cell)} holds {held}")))
  heading = "After {counted(count, "envelope")}:"
  "{heading}\n\n{wall(batch, model.design, notes)}\n\n{endings(batch, design, count)}"
}
