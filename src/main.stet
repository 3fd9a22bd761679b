import cli
import io
import ./command
import ./game { Game }

// The Invitation Chutes, a puzzle about sorting envelopes. It reads a command from each line of
// standard input, and the command `help` lists them.
data Options {}

Options is cli.Cli

fn say(text: Str) { Console.print("{text}\n") }

fn play() {
  var game = Game(), input = io.stdin()
  say(game.welcome())
  while input.read_line() is some(line) {
    parsed = command.parse(line.utf8_lossy()) catch mistake {
      say(mistake.advice)
      continue
    }

    order = parsed else continue
    say(game.respond(order))
    if order is :quit { return }
  }
}

fn main() -> u8 {
  _ = cli.read<Options>("chutes") catch e { return cli.report(e) }
  play() catch e { return io.report(2, "chutes: {e}") }
  0
}
