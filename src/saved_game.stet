// A game that's kept in a file between sittings.
import ./command { Command }
import ./game { Game }
import ./save_file { SaveFile }
import ./save_format { decode, encode }

pub type SavedGame {
  game: Game,
  file: SaveFile,
  kept: Text,  // the game that's in the file, as `encode` would lay it out
  is_resumed: Bool,
}

pub fn SavedGame.open(path: Path) -> SavedGame {
  // A file with anything in it isn't saved over, whether it's good or bad.
  claim before SaveFile.write(_, _) { last SaveFile.read returned found and found.is_empty() }
  claim if succeeds { result.kept == encode(result.game) }

  var file = SaveFile.open(path)
  contents = file.read()
  is_resumed = not contents.is_empty()
  game = if is_resumed { decode(contents.utf8_lossy()) } else { Game() }
  kept = encode(game)
  if not is_resumed { file.write(kept) }
  SavedGame { game, file, kept, is_resumed }
}

pub fn SavedGame.welcome(self) -> Text { @game.welcome(@is_resumed) }

pub fn SavedGame.respond(edit self, order: Command) -> Text {
  // There's no reply until the game is in the file.
  claim if succeeds { @kept == encode(@game) }
  claim if @kept != old @kept {
    last SaveFile.write(_, written) returned _ and written == @kept
  }

  claim if succeeds and order is :quit {
    last SaveFile.reclaim_and_look returned :known
      or (last SaveFile.write(_, written) returned _ and written == @kept)
  }

  // There's no save unless the game has changed, or `quit` has found it gone from the file.
  claim if encode(@game) == old @kept {
    SaveFile.write never called
      or (order is :quit and last SaveFile.reclaim_and_look returned found and found != :known)
  }

  reply = @game.respond(order)
  text = encode(@game)
  if text != @kept or (order is :quit and @file.reclaim_and_look() != :known) {
    @file.write(text)
    @kept = text
  }

  reply
}
