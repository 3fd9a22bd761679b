// Tests of `--save`, where a game has its file to itself. disturbed.tests has the rest.
import file_details
import io
import random
import server/scenarios { read_file, read_file_bytes, run_command, start_command, write_file }
import ./campaign
import ./main
import ./random_turns { random_turn }
import ./running { refused, sit, tell, unbroken, welcome_back, win, won }
import ./sitting { Sitting, as_typed }

// Coming back to a game.

test "a file that's missing or empty gets a new game at once" with scenarios {
  is_there = each(false, true)
  scenarios.run(main.main, autostart: false, () => {
    if is_there { write_file("game.txt", "") }
    expect sit("") == sit("", "")
    expect read_file("game.txt") == "chutes save 1\nat 1\nend\n"
    expect sit("").starts_with(welcome_back("You've sorted 0 of 12 batches, 0 at par."))
  })
}

test "a second sitting goes on where the first stopped, but only with `--save`" with scenarios {
  scenarios.run(main.main, autostart: false, () => {
    fresh = sit("batches\nquit\n", "")
    first = "c1/\nb2/\nrun\nplay 2\nc1> d2\\\nsurprise 42\nc1<\nclear\n"
    expect sit(first) == sit(first, "")

    second = "batches\nundo\nundo\nundo\nplay 2\nbest\nrun\nplay 1\nclear\nbest\nquit\n"
    expect sit(second)
      == welcome_back("You've sorted 1 of 13 batches, 1 at par.")
        + unbroken(first, "play 13\n{second}")
    expect sit("batches\nquit\n", "") == fresh
  })
}

test "a file that was written by hand plays like the game that it describes" with scenarios {
  scenarios.run(main.main, autostart: false, () => {
    write_file(
      "game.txt",
      "chutes save 1\r\n\r\nbatch 1\r\nundo\r\nundo e3/ b2/ c1/\r\n  wall  b2/ c1/ \r\n"
        + "best b2/ e3/ c1/\r\nbatch 5\r\nwall\r\nsurprise 42\r\nwall\r\n"
        + "surprise -7\r\nundo\r\nwall e1>\r\nat 1\r\nend",
    )

    described = "c1/ b2/ e3/\nrun\nremove e3\nsurprise 42\nsurprise -7\ne1>\n"
    input = "batches\nundo\nundo\nundo\nc1/ b2/\nrun\nsurprise -7\nbatches\n"
    expect sit(input)
      == welcome_back("You've sorted 1 of 14 batches, 0 at par.")
        + unbroken(described, "play 1\n{input}")
  })
}

test "each length of a surprise keeps its own work between sittings" with scenarios {
  scenarios.run(main.main, autostart: false, () => {
    first = "surprise 3 5\ne1/ d2< c3< d4/\nrun\nclear\nsurprise 3 16\nsurprise 3 12\nplay 13\n"
    expect sit(first) == sit(first, "")

    second = "undo\nhint\nsurprise 3 12\nbatches\nquit\n"
    expect sit(second)
      == welcome_back("You've sorted 1 of 15 batches, 1 at par.")
        + unbroken(first, "play 13\n{second}")
  })
}

test "a best with no parts is kept between sittings" with scenarios {
  scenarios.run(main.main, autostart: false, () => {
    (first, second) = ("surprise 42 5\nrun\na1/\n", "hint\nbest\nquit\n")
    expect sit(first) == sit(first, "")
    expect sit(second)
      == welcome_back("You've sorted 1 of 13 batches, 1 at par.")
        + unbroken(first, "play 13\n{second}")
    expect read_file("game.txt")
      == "chutes save 1\nsurprise 42 5\nundo\nundo a1/\nwall\nbest\nat 13\nend\n"
  })
}

test "bests from a file count toward the wedding, and so does one over par" with scenarios {
  var text = "chutes save 1\n"
  for number in 2..=12 {
    text.add("batch {number}\nwall\nbest {as_typed(campaign.puzzles[number - 1].solution)}\n")
  }

  scenarios.run(main.main, autostart: false, () => {
    write_file("game.txt", "{text}at 1\nend\n")
    printed = sit("c1/ b2/ e3/\nrun\nquit\n")
    expect printed.starts_with(welcome_back("You've sorted 11 of 12 batches, 11 at par."))
    expect printed.ends_with(
      "You've sorted 12 of 12 batches, 11 at par. The wedding is on!\n\n".repeat(2)
    )
  })
}

test "stopping after any line and coming back changes no later reply" (seed: Int) with scenarios {
  set_time_limit(120s)
  var rng = random.new(seed), model = Sitting()
  scenarios.run(main.main, autostart: false, () => {
    _ = sit("")
    for _ in 0..20 {
      var input = ""
      var wanted = welcome_back(model.standing()) + "{model.play(model.at + 1)}\n\n"
      for _ in 0..rng.below(15) {
        (line, reply) = random_turn(edit rng, edit model)
        input.add("{line}\n")
        wanted.add("{reply}\n\n")
      }

      expect sit(input) == wanted
      expect read_file("game.txt") == model.as_saved()
    }
  })
}

// When the file is written.

test "opening a game doesn't write its file, and nor does a line that changes nothing"
    with scenarios {
  scenarios.run(main.main, autostart: false, () => {
    // A save would tidy this.
    untidy = "chutes save 1\n\nbatch 1\nwall b2/ c1/\nbest c1/ b2/\nat 1\nend"
    write_file("game.txt", untidy)
    _ = sit(
      "c1/\nf1/\nremove a1\nundo\nbest\nrun\nplay 1\nplay 0\nshow\nhint\ndrop 1\noops\nquit\n"
    )
    expect read_file("game.txt") == untidy

    _ = sit("next\n")
    expect read_file("game.txt")
      == "chutes save 1\nbatch 1\nwall c1/ b2/\nbest c1/ b2/\nat 2\nend\n"
  })
}

test "a file that a save would lay out differently isn't taken for a changed one" with scenarios {
  by_hand =
    "\u{feff}chutes save 1\r\n\r\nbatch 2\r\nundo\r\n  wall  d2\\ c1> \r\nbest\td2\\ c1>\r\n"
      + "batch 5\r\nwall\r\nat 2\r\nend"

  scenarios.run(main.main, autostart: false, () => {
    welcome = welcome_back("You've sorted 1 of 12 batches, 1 at par.")
    write_file("game.txt", by_hand)
    idle = "hint\nrun\nplay 2\nquit\n"
    expect sit(idle) == welcome + unbroken(win, "play 2\n{idle}")
    expect read_file("game.txt") == by_hand

    first = "play 1\nc1/ b2/\nrun\n"
    expect sit("{first}quit\n") == welcome + unbroken(win, "play 2\n{first}quit\n")
    second = "batches\nnext\nundo\nquit\n"
    expect sit(second)
      == welcome_back("You've sorted 2 of 12 batches, 2 at par.")
        + unbroken(win + first, "play 1\n{second}")
  })
}

test "a game's own saves aren't taken for changes, and an ending doesn't repeat them"
    with scenarios {
  scenarios.run(main.main, autostart: false, () => {
    welcome = welcome_back("You've sorted 1 of 12 batches, 1 at par.")
    write_file("game.txt", "")
    first = "c1/\nundo\nc1\\\nundo\nc1/\nb2/\nrun"
    expect sit(first) == sit(first, "")

    saved = io.stat("game.txt")
    expect sit("") == welcome + unbroken("{first}\n", "play 1\n")
    expect io.stat("game.txt") == saved

    last = "surprise 5 7\nundo\nbatches\nquit\n"
    expect sit(last) == welcome + unbroken("{first}\n", "play 1\n{last}")
  })
}

// Files that are refused at the start.

test "a bad file is refused, and left untouched" with scenarios {
  (contents, message) = each(
    (
      concat(["chutes save 1\n\nbatch 1\nwall c1/ b2/\nbest c1/\nat 13\nend\n"]),
      "5: This design doesn't sort its batch.",
    ),
    (
      concat(["chutes save 1\nbatch 2\nundo\nundo c1> d2<\nwall c1>\nat 2\nend\n"]),
      "4: This batch comes with only 1 flap.",
    ),
    (
      concat(["chutes save 1\nbatch 1\nwall c1/ b2/\nbest c1/ b2/\nat 1\n"]),
      "6: The file stops early. Expected `end` by itself.",
    ),
    (
      concat(["chutes save 1\nbatch 2\nwall c1> d2\\\nbest c1< d2\\\nat 2\nend\n"]),
      "4: This design doesn't sort its batch.",
    ),
    (
      concat(["chutes save 1\nsurprise 5\nwall\n\nsurprise 5 7\nwall\nat 14\nend\n"]),
      "5: The first 7 envelopes of surprise 5 can't be sorted with its parts. Try another count.",
    ),
    (concat(["chutes save 1\nat 1\n", [0xff], "\nend\n"]), "3: Expected `end` by itself here."),
  )

  scenarios.run(main.main, autostart: false, () => {
    write_file("game.txt", contents)
    expect run_command("--save game.txt", input: "batches\n") == refused("game.txt:{message}")
    expect read_file_bytes("game.txt") == contents
  })
}

test "a missing folder isn't created" with scenarios {
  scenarios.run(main.main, autostart: false, () => {
    expect run_command("--save nowhere/game.txt", input: "c1/\n")
      == refused("nowhere/game.txt: no such file or folder")
  })
}

test "a game in a folder that can't be written is refused at the start" with scenarios {
  scenarios.run(main.main, autostart: false, () => {
    write_file("games/game.txt", won)
    file_details.chmod("games", 0o555)
    expect run_command("--save games/game.txt", input: "play 3\n")
      == refused("games/game.txt: access is denied")
  })
}

test "a saved game opens exactly if it can be saved, and opening it writes nothing" with scenarios {
  (file_mode, folder_mode) = (each(0o600, 0o400, 0o200), each(0o700, 0o500, 0o300, 0o100))
  (path, link_folder_mode) = each(("games/game.txt", 0o700), ("links/a", 0o700), ("links/a", 0o500))
  scenarios.run(main.main, autostart: false, () => {
    write_file("games/game.txt", won)
    io.make_folders("links")
    file_details.make_symlink("../games/game.txt", "links/a")
    before = io.list("games")
    file_details.chmod("games/game.txt", file_mode)
    file_details.chmod("games", folder_mode)
    file_details.chmod("links", link_folder_mode)

    opening = run_command("--save {path}", input: "quit\n")
    file_details.chmod("games", 0o700)
    expect io.list("games") == before
    file_details.chmod("games", folder_mode)

    can_save = run_command("--save {path}", input: "play 3\n").exit_code == 0
    if file_mode == 0o600 and folder_mode == 0o700 { expect can_save }
    if can_save {
      expect opening.exit_code == 0
    } else {
      expect opening == refused("{path}: access is denied")
    }
  })
}

// Saves that go wrong.

test "a save that fails stops the game, in place of the reply" with scenarios {
  scenarios.run(main.main, autostart: false, () => {
    game = start_command("--save game.txt")
    tell(game, "c1/\n", "Fitted: 1")
    scenarios.set_disk_fault(:full)
    game.type_text("show\nb2/\nshow\n")
    expect game.wait_for_exit(5s) == 2
    scenarios.set_disk_fault(:ok)

    expect game.stdout() == sit("c1/\nshow\n", "")
    expect game.stderr() == "chutes: game.txt: the disk is full\n"
    expect read_file("game.txt") == "chutes save 1\nbatch 1\nundo\nwall c1/\nat 1\nend\n"
  })
}

test "whatever stops the game, its file opens with every change that was shown" with scenarios {
  set_time_limit(120s)

  // The game before any line, and then after each.
  stages = [
    "at 1",
    "batch 1\nundo\nwall c1/ b2/\nat 1",
    "batch 1\nundo\nwall c1/ b2/\nbest c1/ b2/\nat 1",
    "batch 1\nwall\nbest c1/ b2/\nat 1",
  ].map(lines => "chutes save 1\n{lines}\nend\n")

  scenarios.run(main.main, autostart: false, () => {
    shown = simulate(() => {
      game = start_command(
        "--save game.txt",
        piped_input: "c1/ b2/\nrun\nundo\n".bytes,
        has_terminal: true,
      )
      _ = game.wait_for_exit(1h)
      game.stdout()
    })

    // Each reply has one of these, and so does the welcome.
    answered = max(shown.count("Fitted: ") + shown.count("Sorted!") - 1, 0)
    _ = sit("")
    kept = read_file("game.txt") else panic("no file")
    expect stages[answered..].first_items(2).has(kept)
  })
}
