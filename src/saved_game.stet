// A game that's kept in a file between sittings.
import ./command { Command }
import ./game { Game }
import ./save_file { SaveFile }
import ./save_format { decode, encode }

pub type SavedGame {
  game: Game,
  file: SaveFile,
  kept: Text,  // the game that's in the file, as `encode` would lay it out
  is_resumed: Bool,
}

pub fn SavedGame.open(path: Path) -> SavedGame {
  var file = SaveFile.open(path)
  contents = file.read()
  is_resumed = not contents.is_empty()
  game = if is_resumed { decode(contents.utf8_lossy()) } else { Game() }
  kept = encode(game)
  if not is_resumed { file.write(kept) }
  SavedGame { game, file, kept, is_resumed }
}

pub fn SavedGame.welcome(self) -> Text { @game.welcome(@is_resumed) }

pub fn SavedGame.respond(edit self, order: Command) -> Text {
  reply = @game.respond(order)
  text = encode(@game)
  if text != @kept {
    @file.write(text)
    @kept = text
  }

  reply
}
