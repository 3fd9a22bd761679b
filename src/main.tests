// Tests of a sitting without `--save`. They run the real main on a simulated machine.
import random
import server/scenarios { run_command }
import ./random_turns { random_turn }
import ./running { sit, unbroken }
import ./sitting { Sitting }

test "a sitting goes on after a mistake, and ends at quit" with scenarios {
  scenarios.run(main, autostart: false, () => {
    expect unbroken("", "dance\n\nc1/ b2/\r\nrun\nquit\nhelp\n").trim_end() == """
      That isn't a command. Try `help`.

            a   b   c   d   e
                    V
        1   .   .   /   .   .
        2   .   /   .   .   .
        3   .   .   .   .   .
          _[P]_________________

      Fitted: 2 (par 2). Spare: 2 slides.

      Envelope  1  2  3  4
      For       P  P  P  P
      Ended     P  P  P  P

      Of 4: 4 sorted, 0 in a wrong sack, 0 in a pocket (U), 0 on the floor (_).
      Sorted! Score: 2 parts. That's par!
      Your design: c1/ b2/
      You've sorted 1 of 12 batches, 1 at par.

      You've sorted 1 of 12 batches, 1 at par.
      """
  })
}

test "the end of the input ends a sitting" with scenarios {
  scenarios.run(main, autostart: false, () => {
    expect sit("undo", "") == "{Game().welcome()}\n\nThere's nothing to undo.\n\n"
  })
}

test "parts can be fitted by name, in either case, and `exit` is `quit`" with scenarios {
  scenarios.run(main, autostart: false, () => {
    by_name = "play 6\nFLAP C1 L\npocket b2\nslide d2 left\nslide b3 r\n"
    expect unbroken(by_name, "flap c4 up\nflap c4 left\ntrace 1\ntrace b2\nexit\nrun\n")
      == "Write it like this: flap c2 right\n\n"
        + unbroken("play 6\nc1< b2U d2/ b3\\\n", "c4<\ntrace 1\ntrace b2\nquit\n")
  })
}

test "a whole sitting of mixed commands prints just what the model does" (seed: Int)
    with scenarios {
  set_time_limit(120s)
  var rng = random.new(seed), model = Sitting()
  var turns = List.filled_by(300, _ => random_turn(edit rng, edit model))
  turns.push(("quit", model.standing()))

  scenarios.run(main, autostart: false, () => {
    printed = unbroken("", turns.map(turn => turn.0).join("\n"))
    var rest: Str = printed
    for at, (line, reply) in turns {
      // The turn is on both sides so that a failure shows it.
      expect (at, line, rest.first_bytes(reply.size + 2)) == (at, line, "{reply}\n\n")
      rest = rest[reply.size + 2..]
    }

    expect rest == ""
  })
}

test "`help` and `--help` tell of `--save`" with scenarios {
  scenarios.run(main, autostart: false, () => {
    expect run_command("--help").stdout.contains("--save FILE")
    expect run_command("", input: "help").stdout.ends_with(
      "help, quit\n\nStart the game with `--save FILE` to keep your work between sittings.\n\n"
    )
  })
}
