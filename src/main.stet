import cli
import io
import system
import ./command { Command }
import ./game { Game }
import ./save_file { Clash }
import ./save_format { Fault }
import ./saved_game { SavedGame }

// The Invitation Chutes, a puzzle about sorting envelopes. It reads a command from each line of
// standard input, and the command `help` lists them.
data Options {
  save: cli.File?,  // keep your work in FILE between sittings
}

Options is cli.Cli { save as "--save FILE" }

fn say(text: Str) { Console.print("{text}\n") }

// Returns the exit code.
fn play<E>(welcome: Str, respond: fn(Command) -> Text fails E) -> u8 {
  var input = io.stdin()
  say(welcome)
  loop {
    line = (input.read_line() catch e { return io.report(2, "chutes: {e}") }) else {
      _ = respond(:quit)  // The end of the input is a `quit` whose reply isn't shown.
      return 0
    }

    parsed = command.parse(line.utf8_lossy()) catch mistake {
      say(mistake.advice)
      continue
    }

    order = parsed else continue
    say(respond(order))
    if order is :quit { return 0 }
  }
}

fn play_unsaved() -> u8 {
  var game = Game()
  play(game.welcome(), order => game.respond(order))
}

fn play_saved(path: Path) -> u8 {
  // A sitting only ends well by a `quit` that has succeeded.
  claim if succeeds and result == 0 {
    last SavedGame.respond(_, order) returned _ and order is :quit
  }

  var game = SavedGame.open(path)
  play(game.welcome(), order => game.respond(order))
}

fn main() -> u8 {
  options = cli.read<Options>("chutes") catch e { return cli.report(e) }
  file = options.save else return play_unsaved()
  play_saved(file.path()) catch e {
    name = file.text()
    message = match e {
      Fault(fault) => "{name}:{fault.line_number}: {fault.reason}"
      Clash(clash) => "{name}: {clash.message}"
      io.Error(error) => io.Error { path: name, reason: error.reason }.unquoted()
    }

    io.report(2, "chutes: {system.unquoted_line(message)}")
  }
}
