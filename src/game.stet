// A sitting: it carries out commands, and returns what to print.
import unicode
import ./board { Board }
import ./campaign
import ./command { Command }
import ./hint
import ./outcome
import ./parts { Cell, Design }
import ./picture
import ./report
import ./surprise
import ./tracing
import ./surprise_request { Request }

pub type Game { pub readonly boards: List<Board>, pub readonly current: Size = 0 }
  claim @current < @boards.size

pub fn Game.new() -> Game {
  Game { boards: campaign.puzzles.map(puzzle => Board(puzzle)) }
}

pub fn Game.resumed(take boards: List<Board>, current: Size) -> Game {
  proved require current < boards.size

  Game { boards, current }
}

pub fn Game.welcome(self, is_resumed: Bool = false) -> Text {
  welcome_back = if is_resumed { "\nWelcome back. {@standing()}" } else { "" }
  """
    THE INVITATION CHUTES
    Fit the wall so that each invitation falls from the hopper V into its own sack.
    Type `help` for the parts and the commands.{welcome_back}

    {@introduction()}
    """
}

fn Game.introduction(self) -> Text {
  board = @boards[@current]
  picture.introduction(board.puzzle, board.design)
}

spec fn is_refused(order: Command, board: Board) -> Bool {
  match order {
    :fit(fittings) => not board.can_fit(fittings)
    :remove(cells) => any cell in cells { not board.design.has(cell) }
    :undo => not board.can_undo()
    else => false
  }
}

spec fn is_built_as_told(order: Command, before: Board, after: Board) -> Bool {
  if is_refused(order, before) { return identical(after, before) }
  match order {
    :fit(fittings) => every cell: Cell {
      after.design.get(cell) == (fittings.get(cell) else before.design.get(cell))
    }
    :remove(cells) => every cell: Cell {
      after.design.get(cell) == if cells.has(cell) { none } else { before.design.get(cell) }
    }
    :clear => after.design.is_empty()
    :undo => after.is_one_step_back_from(before)
    :best => after.design == (before.best else before.design)
    :run => identical(after.design, before.design)
    else => identical(after, before)
  }
}

spec fn has_best_as_good_as(board: Board, design: Design) -> Bool {
  board.best is some(best) and best.size <= design.size
}

pub fn Game.respond(edit self, order: Command) -> Text {
  spec before = (old @boards)[old @current]

  // Every batch keeps its place and its puzzle, and the others keep their work too.
  claim @boards.size >= old @boards.size
  claim every at, board in old @boards {
    identical(@boards[at].puzzle, board.puzzle)
      and (at == old @current or identical(@boards[at], board))
  }

  // A command makes just the change that it names to the wall, or none if it has to be refused.
  claim is_built_as_told(order, before, @boards[old @current])

  // Only `run` changes the best, never for the worse, and one that sorts the batch always counts.
  claim order is :run or identical(@boards[old @current].best, before.best)
  claim if before.best is some(best) { has_best_as_good_as(@boards[old @current], best) }
  claim if order is :run and outcome.sorts(before.puzzle.batch, before.design) {
    has_best_as_good_as(@boards[old @current], before.design)
  }

  // The player only goes to another batch by asking to, and then to the one that was asked for.
  claim match order {
    :play(number) => @current == if 1 <= number <= @boards.size { number - 1 } else { old @current }
    :next => @current == min(old @current + 1, @boards.size - 1)
    :surprise(none) => @current == old @boards.size
    :surprise(some(named)) => if (old self).find_surprise(named) is none
        and surprise.deal(named) is none {
      identical(self, old self)
    } else {
      @boards[@current].puzzle.request == named
    }
    else => @current == old @current
  }

  // Only `surprise` adds a batch: always if it has no seed, and otherwise just the one it names.
  claim match order {
    :surprise(none) => @boards.size == old @boards.size + 1
    :surprise(some(named)) => every board in @boards[old @boards.size..] {
      surprise.deal(named) is some(dealt) and identical(board.puzzle, dealt)
    }
    else => @boards.size == old @boards.size
  }

  // What's added is a surprise that wasn't listed yet, with no work done on it.
  claim every board in @boards[old @boards.size..] {
    board.design.is_empty()
      and board.best is none
      and board.puzzle.request is not none
      and every listed in old @boards { listed.puzzle.request != board.puzzle.request }
  }

  @carry_out(order) catch refusal { refusal.explain(@boards[@current].puzzle.batch) }
}

fn Game.carry_out(edit self, order: Command) -> Text {
  edit board = @boards[@current]
  match order {
    :fit(fittings) => board.fit(fittings)
    :remove(cells) => board.remove(cells)
    :clear => board.rebuild(Map())
    :undo => board.undo()
    :best => board.rebuild(board.best else return "You haven't sorted this batch yet.")
    :show => {}
    :run => return @run()
    :trace_envelope(envelope) => return tracing.follow(board.puzzle.batch, board.design, envelope)
    :trace_cell(cell) => return tracing.watch(board.puzzle.batch, board.design, cell)
    :drop(count) => return tracing.pause_after(board.puzzle.batch, board.design, count)
    :hint => return hint.choose(board).advice()
    :batches => return @scorecard()
    :play(number) if 1 <= number <= @boards.size => return @go_to(number - 1)
    :next if @current + 1 < @boards.size => return @go_to(@current + 1)
    :play(_) | :next =>
      return "The batches go from 1 to {@boards.size}. `surprise` makes up another."
    :surprise(request) => return @deal(request else Request { seed: @unused_seed() })
    :help => return command.help
    :quit => return @standing()
  }

  picture.workbench(board.puzzle, board.design)
}

fn Game.run(edit self) -> Text {
  edit board = @boards[@current]
  score = board.submit()
  batch = board.puzzle.batch
  result = outcome.run(batch, board.design, batch.size)
  endings = report.endings(result)
  parts_used = score else {
    stray = result.endings.find_where(each => each.verdict() != :delivered) else panic("no stray")
    return "{endings}\nNot sorted yet. `trace {stray + 1}` follows the first stray."
  }

  """
    {endings}
    {report.score(parts_used, board.puzzle.par())}
    Your design: {parts.shorthand(board.design)}
    {@standing()}
    """
}

fn Game.go_to(edit self, at: Size) -> Text {
  proved require at < @boards.size

  @current = at
  @introduction()
}

fn Game.find_surprise(self, request: Request) -> Size? {
  @boards.find_where(board => board.puzzle.request == request)
}

fn Game.has_dealt(self, seed: Int) -> Bool {
  @boards.any(board => board.puzzle.request?.seed == seed)
}

// It counts on from a seed that's taken, since drawing again could go on for ever.
fn Game.unused_seed(self) -> Int {
  var seed = Random.below(100_000)
  while @has_dealt(seed) { seed += 1 }
  seed
}

// Goes to a surprise, which joins the end of the list if it's new.
fn Game.deal(edit self, request: Request) -> Text {
  if @find_surprise(request) is some(at) { return @go_to(at) }
  puzzle = surprise.deal(request) else return request.cannot_be_sorted()
  @boards.push(Board(puzzle))
  @go_to(@boards.size - 1)
}

fn Game.standing(self) -> Text {
  sorted = @boards.count(board => board.best is not none)
  at_par = @boards.count(board => board.best?.size == board.puzzle.par())
  cheer = if sorted == @boards.size { " The wedding is on!" } else { "" }
  "You've sorted {sorted} of {@boards.size} batches, {at_par} at par.{cheer}"
}

fn Game.scorecard(self) -> Text {
  var rows: List<List<Text>> = [["", "Batch", "Par", "Best"]]
  for at, board in @boards {
    pointer = if at == @current { "> " } else { "" }
    best = board.best.map(design => "{design.size}") else "-"
    rows.push(["{pointer}{at + 1}", board.puzzle.title, "{board.puzzle.par()}", best])
  }

  unicode.format_table(rows, [:right, :left, :right, :right]) + @standing()
}
