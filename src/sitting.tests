// A model of a whole sitting, written from README.md and NOTES.md. Each method returns what the
// game should reply. It takes the puzzles from the game, and nothing else.
import ./campaign
import ./expected { counted, name, symbol }
import ./parts { Cell, Design, Kind, Part }
import ./puzzle { Puzzle }

// The player's work on one puzzle.
pub data Desk {
  puzzle: Puzzle,
  design: Design = Map(),
  past: List<Design> = [],
  best: Design? = none,
}

pub data Sitting { desks: List<Desk>, at: Int = 0 }

pub fn Sitting.new() -> Sitting {
  Sitting { desks: campaign.puzzles.map(puzzle => Desk { puzzle }) }
}

table kind_of(part: Part?) -> Kind? {
  none            => none
  some(:slide(_)) => :slide
  some(:flap(_))  => :flap
  some(:pocket)   => :pocket
}

fn from_the_top(design: Design) -> List<Cell> {
  design.keys().sorted_by(cell => cell.row * 100 + cell.column)
}

pub fn as_typed(design: Design) -> Text {
  from_the_top(design).map(cell => name(cell) + symbol(design[cell])).join(" ")
}

fn Desk.spare(self, design: Design, kind: Kind) -> Int {
  supply = @puzzle.batch.supply
  [supply.slides, supply.flaps, supply.pockets][Int(kind)]
    - design.count((_, part) => kind_of(part) == kind)
}

fn Desk.cell_refusal(self, cell: Cell) -> Text? {
  corner = Cell { row: @puzzle.batch.wall.rows - 1, column: @puzzle.batch.wall.sacks.size - 1 }
  if 0 <= cell.row <= corner.row and cell.column <= corner.column { return none }
  "There's no {name(cell)}. This wall goes from a1 to {name(corner)}."
}

fn Desk.envelope_refusal(self, envelope: Int) -> Text? {
  if 1 <= envelope <= @puzzle.batch.size { return none }
  "The envelopes go from 1 to {@puzzle.batch.size}."
}

pub fn Desk.show(self) -> Text {
  supplied = Kind.all.filter(kind => @spare(Map(), kind) > 0)
  spare = supplied.map(kind => counted(@spare(@design, kind), kind.name)).join(", ")
  expected.wall(@puzzle.batch, @design)
    + "\n\nFitted: {@design.size} (par {@puzzle.solution.size}). Spare: {spare}."
}

pub fn Desk.change_to(edit self, design: Design) -> Text {
  if design != @design {
    @past.push(@design)
    @design = design
  }

  @show()
}

pub fn Desk.fit(edit self, fittings: Design) -> Text {
  var design = copy @design
  for cell in from_the_top(fittings) {
    if @cell_refusal(cell) is some(refusal) { return refusal }
    design[cell] = fittings[cell]
  }

  lacking = Kind.all.first_where(kind => @spare(design, kind) < 0) else return @change_to(design)
  match @spare(Map(), lacking) {
    0 => "This batch comes with no {lacking}s."
    supplied => "This batch comes with only {counted(supplied, lacking.name)}."
  }
}

pub fn Desk.remove(edit self, cells: [Cell]) -> Text {
  if cells.first_where(cell => not @design.has(cell)) is some(cell) {
    return "There's no part at {name(cell)}."
  }

  var design = copy @design
  for cell in cells { _ = design.swap_remove(cell) }
  @change_to(design)
}

pub fn Desk.undo(edit self) -> Text {
  @design = @past.pop() else return "There's nothing to undo."
  @show()
}

pub fn Desk.put_back_best(edit self) -> Text {
  @change_to(@best else return "You haven't sorted this batch yet.")
}

pub fn Desk.trace_envelope(self, envelope: Int) -> Text {
  @envelope_refusal(envelope) else expected.envelope_trace(@puzzle.batch, @design, envelope)
}

pub fn Desk.trace_cell(self, cell: Cell) -> Text {
  @cell_refusal(cell) else expected.cell_trace(@puzzle.batch, @design, cell)
}

pub fn Desk.pause(self, count: Int) -> Text {
  @envelope_refusal(count) else expected.pause(@puzzle.batch, @design, count)
}

pub fn Desk.hint(self) -> Text {
  solution = @puzzle.solution
  if @design.size == solution.size and expected.first_stray(@puzzle.batch, @design) is none {
    return "This can't be bettered. Try: run"
  }

  missing = from_the_top(solution).first_where(cell => @design.get(cell) != solution[cell]) else {
    extra = from_the_top(@design).filter(cell => not solution.has(cell))[0]
    return "You have all that you need, and more. Try: remove {name(extra)}"
  }

  kind = kind_of(solution[missing]) else never
  need = "One design at par has a {kind} at {name(missing)}"
  if @spare(@design, kind) > 0 or kind_of(@design.get(missing)) == kind {
    return "{need}. Try: {name(missing)}{symbol(solution[missing])}"
  }

  misplaced = from_the_top(@design)
    .filter(cell => kind_of(@design[cell]) == kind and kind_of(solution.get(cell)) != kind)
  "{need}, but you have none to spare. Try: remove {name(misplaced[0])}"
}

pub fn Sitting.run(edit self) -> Text {
  edit desk = @desks[@at]
  endings = expected.endings(desk.puzzle.batch, desk.design, desk.puzzle.batch.size)
  if expected.first_stray(desk.puzzle.batch, desk.design) is some(stray) {
    return "{endings}\nNot sorted yet. `trace {stray}` follows the first stray."
  }

  score = desk.design.size
  par = desk.puzzle.solution.size
  if score <= (desk.best?.size else score) { desk.best = desk.design }
  remark = if score == par { "That's par!" } else { "Par is {par}, so there's a neater way." }
  verdict =
    "Sorted! Score: {counted(score, "part")}. {remark}\nYour design: {as_typed(desk.design)}"
  "{endings}\n{verdict}\n{@standing()}"
}

pub fn Sitting.standing(self) -> Text {
  over_par = @desks.filter_map(desk => desk.best.map(best => best.size - desk.puzzle.solution.size))
  at_par = over_par.count(extra => extra == 0)
  cheer = if over_par.size == @desks.size { " The wedding is on!" } else { "" }
  "You've sorted {over_par.size} of {@desks.size} batches, {at_par} at par.{cheer}"
}

pub fn Sitting.scorecard(self) -> Text {
  number_width = "> {@at + 1}".size
  title_width = @desks.map(desk => desk.puzzle.title.size).max() else never
  var text = "{" ".repeat(number_width)}  {"Batch".pad_end(title_width)}  Par  Best\n"
  for at, desk in @desks {
    number = if at == @at { "> {at + 1}" } else { "{at + 1}" }
    best = desk.best.map(design => "{design.size}") else "-"
    text.add("{number.pad_start(number_width)}  {desk.puzzle.title.pad_end(title_width)}")
    text.add("    {desk.puzzle.solution.size}{best.pad_start(6)}\n")
  }

  text + @standing()
}

pub fn Sitting.play(edit self, number: Int) -> Text {
  if number < 1 or number > @desks.size {
    return "The batches go from 1 to {@desks.size}. `surprise` makes up another."
  }

  @at = number - 1
  desk = @desks[@at]
  batch = desk.puzzle.batch
  round = batch.pattern.map(town => town.initial).join("")
  var hopper = "{round} ".repeat(batch.size / round.size)
  if batch.size % round.size > 0 { hopper.add("{round[..batch.size % round.size]} ") }
  towns = batch.wall.sacks.filter_map(sack => sack)
  """
    == {desk.puzzle.title} ==
    {desk.puzzle.story}

    Hopper: {hopper}({batch.size} envelopes, leftmost first)
    Sacks:  {towns.map(town => "[{town.initial}] {town.title}").join(", ")}

    {desk.show()}
    """
}

pub fn Sitting.deal(edit self, puzzle: Puzzle) -> Text {
  at = @desks.find_where(desk => desk.puzzle == puzzle) else @desks.size
  if at == @desks.size { @desks.push(Desk { puzzle }) }
  @play(at + 1)
}

// `puzzle` is none if the count is out of range, or its envelopes can't be sorted.
pub fn Sitting.deal_first(edit self, seed: Int, count: Int, puzzle: Puzzle?) -> Text {
  if count < 4 or count > 16 { return "A surprise has from 4 to 16 envelopes." }
  if puzzle is some(dealt) { return @deal(dealt) }
  "The first {count} envelopes of surprise {seed} can't be sorted with its parts. Try another count."
}

// What the file should hold, with `--save`.
pub fn Sitting.as_saved(self) -> Text {
  var lines: List<Text> = ["chutes save 1"]
  for at, desk in @desks {
    if at < 12 and desk == Desk { puzzle: desk.puzzle } { continue }
    count = desk.puzzle.batch.size
    lines.push(match desk.puzzle.request?.seed {
      none => "batch {at + 1}"
      some(seed) if count == 16 => "surprise {seed}"
      some(seed) => "surprise {seed} {count}"
    })

    lines.append(desk.past.map(design => "undo {as_typed(design)}"))
    lines.push("wall {as_typed(desk.design)}")
    if desk.best is some(best) { lines.push("best {as_typed(best)}") }
  }

  lines.map(line => "{line.trim_end()}\n").join("") + "at {@at + 1}\nend\n"
}
