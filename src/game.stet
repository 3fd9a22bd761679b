// A sitting: it carries out commands, and returns what to print.
import unicode
import ./board { Board }
import ./campaign
import ./command { Command }
import ./hint
import ./outcome
import ./parts { Cell }
import ./picture
import ./report
import ./surprise
import ./tracing
import ./surprise_request { Request }

pub type Game { pub readonly boards: List<Board>, pub readonly current: Size = 0 }
  claim @current < @boards.size

pub fn Game.new() -> Game {
  Game { boards: campaign.puzzles.map(puzzle => Board(puzzle)) }
}

pub fn Game.resumed(take boards: List<Board>, current: Size) -> Game {
  proved require current < boards.size

  Game { boards, current }
}

pub fn Game.welcome(self, is_resumed: Bool = false) -> Text {
  welcome_back = if is_resumed { "\nWelcome back. {@standing()}" } else { "" }
  """
    THE INVITATION CHUTES
    Fit the wall so that each invitation falls from the hopper V into its own sack.
    Type `help` for the parts and the commands.{welcome_back}

    {@introduction()}
    """
}

fn Game.introduction(self) -> Text {
  board = @boards[@current]
  picture.introduction(board.puzzle, board.design)
}

spec fn builds(order: Command) -> Bool { order is :fit(_) | :remove(_) | :clear | :undo | :best }

spec fn is_refused(order: Command, board: Board) -> Bool {
  match order {
    :fit(fittings) => not board.can_fit(fittings)
    :remove(cells) => any cell in cells { not board.design.has(cell) }
    :undo => not board.can_undo()
    else => false
  }
}

spec fn is_built_as_told(order: Command, before: Board, after: Board) -> Bool {
  match order {
    :fit(fittings) => every cell: Cell {
      after.design.get(cell) == (fittings.get(cell) else before.design.get(cell))
    }
    :remove(cells) => every cell: Cell {
      after.design.get(cell) == if cells.has(cell) { none } else { before.design.get(cell) }
    }
    :clear => after.design.is_empty()
    :undo => after.is_one_step_back_from(before)
    :best => after.design == (before.best else before.design)
    else => after.design == before.design
  }
}

pub fn Game.respond(edit self, order: Command) -> Text {
  // Each batch keeps its own work, and only `run` changes a best score, never for the worse.
  claim @boards.size >= old @boards.size
  claim every at, before in old @boards {
    identical(@boards[at], before) or (at == old @current and (order is :run or builds(order)))
  }

  claim every at, before in old @boards {
    if order is :run {
      identical(@boards[at].design, before.design)
    } else {
      identical(@boards[at].best, before.best)
    }
  }

  claim every at, before in old @boards {
    if before.best is some(was) { @boards[at].best is some(best) and best.size <= was.size }
  }

  claim every board in @boards[old @boards.size..] {
    board.design.is_empty() and board.best is none
  }

  // A command makes the change that it names to the wall, or none if it has to be refused.
  claim every at, before in old @boards {
    if at != old @current or is_refused(order, before) {
      identical(@boards[at], before)
    } else {
      is_built_as_told(order, before, @boards[at]) and identical(@boards[at].puzzle, before.puzzle)
    }
  }

  // The player only goes to another batch by asking to, and then to the one that was asked for.
  claim match order {
    :play(number) => @current == if 1 <= number <= @boards.size { number - 1 } else { old @current }
    :next => @current == min(old @current + 1, @boards.size - 1)
    :surprise(request) => if request is some(named) {
      if (old self).find_surprise(named) is none and surprise.deal(named) is none {
        identical(self, old self)
      } else {
        @boards[@current].puzzle.request == named
      }
    }
    else => @current == old @current
  }

  claim order is :surprise(_) or @boards.size == old @boards.size

  // A surprise with no seed is always a new batch, which joins the end of the list.
  claim if order is :surprise(none) {
    @boards.size == old @boards.size + 1 and @current == old @boards.size
  }

  // A named surprise that joins the list is the one for that seed and count.
  claim every board in @boards[old @boards.size..] {
    if order is :surprise(some(named)) {
      surprise.deal(named) is some(dealt) and identical(board.puzzle, dealt)
    }
  }

  // No batch is listed twice.
  claim every board in @boards[old @boards.size..] {
    board.puzzle.request is not none
      and every before in old @boards { before.puzzle.request != board.puzzle.request }
  }

  // A run that sorts the batch always counts.
  claim every at, before in old @boards {
    if at == old @current and order is :run and outcome.sorts(before.puzzle.batch, before.design) {
      @boards[at].best is some(best) and best.size <= before.design.size
    }
  }

  @carry_out(order) catch refusal { refusal.explain(@boards[@current].puzzle.batch) }
}

fn Game.carry_out(edit self, order: Command) -> Text {
  edit board = @boards[@current]
  match order {
    :fit(fittings) => board.fit(fittings)
    :remove(cells) => board.remove(cells)
    :clear => board.rebuild(Map())
    :undo => board.undo()
    :best => board.rebuild(board.best else return "You haven't sorted this batch yet.")
    :show => {}
    :run => return @run()
    :trace_envelope(envelope) => return tracing.follow(board.puzzle.batch, board.design, envelope)
    :trace_cell(cell) => return tracing.watch(board.puzzle.batch, board.design, cell)
    :drop(count) => return tracing.pause_after(board.puzzle.batch, board.design, count)
    :hint => return hint.choose(board).advice()
    :batches => return @scorecard()
    :play(number) if 1 <= number <= @boards.size => return @go_to(number - 1)
    :next if @current + 1 < @boards.size => return @go_to(@current + 1)
    :play(_) | :next =>
      return "The batches go from 1 to {@boards.size}. `surprise` makes up another."
    :surprise(request) => return @deal(request else Request { seed: @unused_seed() })
    :help => return command.help
    :quit => return @standing()
  }

  picture.workbench(board.puzzle, board.design)
}

fn Game.run(edit self) -> Text {
  edit board = @boards[@current]
  score = board.submit()
  batch = board.puzzle.batch
  result = outcome.run(batch, board.design, batch.size)
  endings = report.endings(result)
  parts_used = score else {
    stray = result.endings.find_where(each => each.verdict() != :delivered) else panic("no stray")
    return "{endings}\nNot sorted yet. `trace {stray + 1}` follows the first stray."
  }

  """
    {endings}
    {report.score(parts_used, board.puzzle.par())}
    Your design: {parts.shorthand(board.design)}
    {@standing()}
    """
}

fn Game.go_to(edit self, at: Size) -> Text {
  proved require at < @boards.size

  @current = at
  @introduction()
}

fn Game.find_surprise(self, request: Request) -> Size? {
  @boards.find_where(board => board.puzzle.request == request)
}

fn Game.has_dealt(self, seed: Int) -> Bool {
  @boards.any(board => board.puzzle.request?.seed == seed)
}

// It counts on from a seed that's taken, since drawing again could go on for ever.
fn Game.unused_seed(self) -> Int {
  var seed = Random.below(100_000)
  while @has_dealt(seed) { seed += 1 }
  seed
}

// Goes to a surprise, which joins the end of the list if it's new.
fn Game.deal(edit self, request: Request) -> Text {
  if @find_surprise(request) is some(at) { return @go_to(at) }
  puzzle = surprise.deal(request) else return request.cannot_be_sorted()
  @boards.push(Board(puzzle))
  @go_to(@boards.size - 1)
}

fn Game.standing(self) -> Text {
  sorted = @boards.count(board => board.best is not none)
  at_par = @boards.count(board => board.best?.size == board.puzzle.par())
  cheer = if sorted == @boards.size { " The wedding is on!" } else { "" }
  "You've sorted {sorted} of {@boards.size} batches, {at_par} at par.{cheer}"
}

fn Game.scorecard(self) -> Text {
  var rows: List<List<Text>> = [["", "Batch", "Par", "Best"]]
  for at, board in @boards {
    pointer = if at == @current { "> " } else { "" }
    best = board.best.map(design => "{design.size}") else "-"
    rows.push(["{pointer}{at + 1}", board.puzzle.title, "{board.puzzle.par()}", best])
  }

  unicode.format_table(rows, [:right, :left, :right, :right]) + @standing()
}
