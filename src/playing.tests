// Helpers that play a game by typing lines into it, without running the program.
import ./command
import ./game { Game }

// Returns the reply to the last line.
pub fn enter(edit game: Game, lines: Str) -> Text {
  var last = ""
  for line in lines.lines() {
    last = game.respond(command.parse(line) else panic("a blank line"))
  }

  last
}

pub fn game_after(lines: Str) -> Game {
  var game = Game()
  _ = enter(edit game, lines)
  game
}

// A new game's reply to the last line.
pub fn reply(lines: Str) -> Text {
  var game = Game()
  enter(edit game, lines)
}
