// A whole game as text that the player can read and mend. README.md describes it.
import ./board { Board }
import ./game { Game }
import ./parts { Design }

fn design_line(keyword: Str, design: Design) -> Text {
  if design.is_empty() { "{keyword}\n" } else { "{keyword} {parts.shorthand(design)}\n" }
}

fn is_untouched(board: Board) -> Bool {
  board.design.is_empty() and board.earlier.is_empty() and board.best is none
}

pub fn encode(game: Game) -> Text {
  var text = "chutes save 1\n"
  for at, board in game.boards {
    match board.puzzle.seed {
      some(seed) => text.add("surprise {seed}\n")
      none if is_untouched(board) => continue
      none => text.add("batch {at + 1}\n")
    }

    for design in board.earlier { text.add(design_line("undo", design)) }
    text.add(design_line("wall", board.design))
    if board.best is some(best) { text.add(design_line("best", best)) }
  }

  text + "at {game.current + 1}\nend\n"
}
