// Helpers for the tests that run the real main on a simulated machine.
import server/scenarios { CommandResult, HostProcess, run_command }

// Lines that sort batch 2 at par, and the file that they leave.
pub const win = "next\nc1> d2\\\nrun\n"
pub const won = "chutes save 1\nbatch 2\nundo\nwall c1> d2\\\nbest c1> d2\\\nat 2\nend\n"

// Plays a sitting that should go well, and returns all that it prints.
pub fn sit(input: Str, arguments: Str = "--save game.txt") -> Text {
  result = run_command(arguments, input: input)
  expect (result.exit_code, result.stderr) == (0, "")
  result.stdout
}

// What a game that's never saved says to `later`, once it has been told `earlier`.
pub fn unbroken(earlier: Str, later: Str) -> Text {
  sit(earlier + later, "").strip_prefix(sit(earlier, "")) else panic("the same lines differed")
}

// Types lines into a game that's running, and waits for some words of the reply.
pub fn tell(game: HostProcess, lines: Str, awaited: Str) {
  game.type_text(lines)
  expect scenarios.becomes_true(5s, () => game.stdout().contains(awaited))
}

// All that a resumed game prints before its batch.
pub fn welcome_back(standing: Str) -> Text {
  """
    THE INVITATION CHUTES
    Fit the wall so that each invitation falls from the hopper V into its own sack.
    Type `help` for the parts and the commands.
    Welcome back. {standing}\n\n
    """
}

pub fn refused(message: Str) -> CommandResult {
  CommandResult { exit_code: 2, stderr: "chutes: {message}\n" }
}
