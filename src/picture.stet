// Draws a wall, and introduces a puzzle. No text here ends with a newline.
import unicode
import ./batch { Batch, Wall, used }
import ./parts { Cell, Design, Kind }
import ./puzzle { Puzzle }

// A cell to circle, and what to write beside its row.
pub data Note { cell: Cell, text: Text }

// `content` gives three characters for each column.
fn line(wall: Wall, margin: Str, gap: Str, content: fn(Int) -> Text) -> Text {
  margin.pad_start(3) + " " + gap + List.filled_by(wall.columns(), content).join(gap) + gap
}

fn wall_row(wall: Wall, design: Design, notes: [Note], row: Int) -> Text {
  cells = line(wall, "{row + 1}", " ", column => {
    cell = Cell { row, column }
    symbol = design.get(cell)?.symbol() else "."
    if notes.any(note => note.cell == cell) { "({symbol})" } else { " {symbol} " }
  })

  cells + "  " + notes.filter(note => note.cell.row == row).map(note => note.text).join(", ")
}

pub fn draw(wall: Wall, design: Design, notes: [Note] = []) -> Text {
  var lines: List<Text> = [
    line(wall, "", " ", column => " {parts.column_name(column)} "),
    line(wall, "", " ", column => if column == wall.hopper { " V " } else { "   " }),
  ]

  for row in 0..wall.rows { lines.push(wall_row(wall, design, notes, row)) }
  lines.push(line(wall, "", "_", column => {
    if wall.sack_under(column) is some(town) { "[{town.initial}]" } else { "___" }
  }))

  lines.map(each => each.trim_end()).join("\n")
}

// Lines up rows that each have a label, and then a word for each envelope.
pub fn ledger(rows: [(Text, List<Text>)]) -> Text {
  var alignments: List<unicode.Align> = [:left]
  alignments.grow_by(rows[0].1.size, :right)
  unicode.format_table(rows.map(((label, words)) => [label] + words), alignments).trim_end()
}

fn spare_parts(batch: Batch, design: Design) -> Text {
  Kind.all
    .filter(kind => batch.supply.count(kind) > 0)
    .map(kind => (batch.supply.count(kind) - used(design, kind)).with_noun(kind.name))
    .join(", ")
}

pub fn workbench(puzzle: Puzzle, design: Design) -> Text {
  """
    {draw(puzzle.batch.wall, design)}

    Fitted: {design.size} (par {puzzle.par()}). Spare: {spare_parts(puzzle.batch, design)}.
    """
}

pub fn introduction(puzzle: Puzzle, design: Design) -> Text {
  batch = puzzle.batch
  addresses = List.filled_by(batch.size, at => batch.address(at + 1).initial)
  rounds = addresses.chunks(batch.pattern.size).map(round => round.join(""))
  sacks = batch.wall.sacks.filter_map(sack => sack.map(town => "[{town.initial}] {town.title}"))
  """
    == {puzzle.title} ==
    {puzzle.story}

    Hopper: {rounds.join(" ")} ({batch.size.with_noun("envelope")}, leftmost first)
    Sacks:  {sacks.join(", ")}

    {workbench(puzzle, design)}
    """
}
