// A whole game as text that the player can read and mend. README.md describes it.
import ./batch { Batch }
import ./board { Board, refusal }
import ./campaign
import ./game { Game }
import ./outcome
import ./parts { Design }
import ./puzzle { Puzzle }
import ./surprise
import ./surprise_request { Request }

pub data Fault { line_number: Int, reason: Text }

fn design_line(keyword: Str, design: Design) -> Text {
  if design.is_empty() { "{keyword}\n" } else { "{keyword} {parts.shorthand(design)}\n" }
}

fn is_untouched(board: Board) -> Bool {
  board.design.is_empty() and board.earlier.is_empty() and board.best is none
}

pub fn encode(game: Game) -> Text {
  var text = "chutes save 1\n"
  for at, board in game.boards {
    match board.puzzle.request {
      some(request) => text.add(request.line() + "\n")
      none if is_untouched(board) => continue
      none => text.add("batch {at + 1}\n")
    }

    for design in board.earlier { text.add(design_line("undo", design)) }
    text.add(design_line("wall", board.design))
    if board.best is some(best) { text.add(design_line("best", best)) }
  }

  text + "at {game.current + 1}\nend\n"
}

// `words` are those after the keyword. A file that has stopped gives a line with no keyword.
type Line { number: Int, keyword: Text = "", words: List<Text> = [] }

fn Line.fault(self, reason: Str) -> Fault { Fault { line_number: @number, reason } }

fn Line.is_not(self, wanted: Str) -> Fault {
  @fault(
    if @keyword == "" {
      "The file stops early. Expected {wanted}."
    } else {
      "Expected {wanted} here."
    }
  )
}

fn Line.one_number(self) -> Int {
  if @words is [word] and word.to_int() is some(number) { return number }
  fail @fault("`{@keyword}` takes one whole number.")
}

fn Line.request(self) -> Request {
  surprise_request.parse(@words.map(word => word[..])) catch mistake {
    fail @fault(match mistake {
      :malformed => "`surprise` takes one or two whole numbers."
      :out_of_range => surprise_request.count_range
    })
  }
}

fn Line.design(self, batch: Batch) -> Design {
  var design = Design()
  for word in @words {
    (cell, part) = parts.parse_fitting(word) else fail @fault("Write parts like this: c1< b2U d2/")
    if design.has(cell) { fail @fault("{cell.name()} is named twice.") }
    design[cell] = part
  }

  if refusal(batch, design) is some(reason) { fail @fault(reason.explain(batch)) }
  design
}

// The lines that aren't blank, and haven't been read yet.
type Lines { unread: Deque<Line>, after_last: Int }

fn Lines.new(text: Str) -> Lines {
  all = text.lines()
  var unread = Deque<Line>()
  for at, line in all {
    words = line.words().list()
    keyword = words.first() else continue
    unread.push_back(Line { number: at + 1, keyword, words: words[1..].map(word => "{word}") })
  }

  Lines { unread, after_last: all.size + 1 }
}

fn Lines.next(edit self) -> Line { @unread.pop_front() else Line { number: @after_last } }

fn Lines.next_if(edit self, keyword: Str) -> Line? {
  if (try @unread.first()).keyword == keyword { @unread.pop_front() } else { none }
}

fn read_board(edit lines: Lines, take puzzle: Puzzle) -> Board {
  var earlier = List<Design>(), best: Design? = none
  while lines.next_if("undo") is some(line) { earlier.push(line.design(puzzle.batch)) }

  wall = lines.next_if("wall") else fail lines.next().is_not("`undo` or `wall`")
  design = wall.design(puzzle.batch)
  if lines.next_if("best") is some(line) {
    kept = line.design(puzzle.batch)
    if not outcome.sorts(puzzle.batch, kept) {
      fail line.fault("This design doesn't sort its batch.")
    }

    best = kept
  }

  Board.resumed(puzzle, earlier, design, best)
}

fn read_numbered(edit lines: Lines) -> List<Board> {
  claim if succeeds {
    result.size == campaign.puzzles.size
      and every at, puzzle in campaign.puzzles { identical(result[at].puzzle, puzzle) }
  }

  var boards = campaign.puzzles.map(puzzle => Board(puzzle)), previous = 0
  while lines.next_if("batch") is some(line) {
    number = line.one_number()
    if not 1 <= number <= boards.size {
      fail line.fault("The numbered batches go from 1 to {boards.size}.")
    }

    if number == previous { fail line.fault("Batch {number} is given twice.") }
    if number < previous {
      fail line.fault("Batch {number} can't come after batch {previous}.")
    }

    boards[number - 1] = read_board(edit lines, campaign.puzzles[number - 1])
    previous = number
  }

  boards
}

fn read_surprises(edit lines: Lines) -> List<Board> {
  var boards = List<Board>()
  while lines.next_if("surprise") is some(line) {
    request = line.request()
    if boards.any(board => board.puzzle.request == request) {
      fail line.fault("{request.title()} is given twice.")
    }

    puzzle = surprise.deal(request) else fail line.fault(request.cannot_be_sorted())
    boards.push(read_board(edit lines, puzzle))
  }

  boards
}

// Each line is judged before the next, so that a failure names the first that's at fault.
pub fn decode(text: Str) -> Game {
  // No file gives a wall that couldn't have been built, or a score that couldn't have been earned.
  claim if succeeds {
    every board in result.boards {
      batch = board.puzzle.batch
      batch.allows(board.design)
        and every design in board.earlier { batch.allows(design) }
        and if board.best is some(best) { batch.allows(best) and outcome.sorts(batch, best) }
    }
  }

  // Nor can it swap a numbered batch for an easier one.
  claim if succeeds {
    result.boards.size >= campaign.puzzles.size
      and every at, puzzle in campaign.puzzles { identical(result.boards[at].puzzle, puzzle) }
  }

  var lines = Lines(text)
  header = lines.next()
  if header.keyword != "chutes" or header.words is not ["save", "1"] {
    fail header.is_not("`chutes save 1`")
  }

  var boards = read_numbered(edit lines)
  boards.append(read_surprises(edit lines))
  if lines.next_if("batch") is some(line) {
    fail line.fault("A numbered batch can't come after a surprise.")
  }

  at = lines.next_if("at") else fail lines.next().is_not("the next batch or `at`")
  number = at.one_number()
  if not 1 <= number <= boards.size { fail at.fault("The batches go from 1 to {boards.size}.") }

  end = lines.next()
  if end.keyword != "end" or not end.words.is_empty() { fail end.is_not("`end` by itself") }
  if lines.unread.first() is some(extra) { fail extra.fault("Nothing can come after `end`.") }

  Game.resumed(boards, number - 1)
}
