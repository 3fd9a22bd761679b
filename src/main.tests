// These tests run the real main on a simulated machine.
import server/scenarios { run_command }

// Returns what the program prints after its welcome.
fn replies(input: Str) -> Text {
  var printed = ""
  scenarios.run(main, autostart: false, () => {
    result = run_command("", input: input)
    expect result.exit_code == 0 and result.stderr == ""
    printed = result.stdout.strip_prefix("{Game().welcome()}\n\n") else panic("no welcome")
  })

  printed.trim_end()
}

test "a sitting goes on after a mistake, and ends at quit" with scenarios {
  expect replies("dance\n\nc1/ b2/\r\nrun\nquit\nhelp\n") == """
    That isn't a command. Try `help`.

          a   b   c   d   e
                  V
      1   .   .   /   .   .
      2   .   /   .   .   .
      3   .   .   .   .   .
        _[P]_________________

    Fitted: 2 (par 2). Spare: 2 slides.

    Envelope  1  2  3  4
    For       P  P  P  P
    Ended     P  P  P  P

    Of 4: 4 sorted, 0 in a wrong sack, 0 in a pocket (U), 0 on the floor (_).
    Sorted! Score: 2 parts. That's par!
    Your design: c1/ b2/
    You've sorted 1 of 12 batches, 1 at par.

    You've sorted 1 of 12 batches, 1 at par.
    """
}

test "the end of the input ends a sitting" with scenarios {
  expect replies("undo") == "There's nothing to undo."
}
