// Tests of a game whose file is disturbed while it runs, by another game or another program.
import file_details
import io
import sim
import server/scenarios { HostProcess, read_file, run_command, start_command, write_file }
import ./main
import ./running { refused, sit, tell, welcome_back, win, won }

// What may happen to game.txt, and what a game says if it can't go on after that.
table Disturbance        | complaint: Str? {
  nothing                | none
  rewritten              | none
  removed                | none
  moved_away             | none
  emptied                | none
  empty_moved_in         | none
  win_moved_in           | "another file has taken its place"
  win_written_in_place   | "changed by another program"
  emptied_on_a_full_disk | "the disk is full"
}

const harmless = Disturbance.all.filter(disturbance => disturbance.complaint is none)

fn Disturbance.happen(self) {
  match (self, read_file("game.txt")) {
    (:win_moved_in, _) => move_in(won)
    (:win_written_in_place, _) => write_in_place(won)
    (:nothing, _) | (_, none) => {}
    (:rewritten, some(text)) => write_in_place(text)
    (:removed, _) => io.remove("game.txt")
    (:moved_away, _) => io.rename("game.txt", "away.txt")
    (:emptied, _) => write_in_place("")
    (:empty_moved_in, _) => move_in("")
    (:emptied_on_a_full_disk, _) => {
      write_in_place("")
      scenarios.set_disk_fault(:full)
    }
  }
}

// The exit code and the standard error that a game should end with.
fn Disturbance.ending(self) -> (Int?, Text) {
  if @complaint is some(words) { (2, "chutes: game.txt: {words}\n") } else { (0, "") }
}

fn move_in(text: Str) {
  write_file("other.txt", text)
  io.rename("other.txt", "game.txt")
}

fn write_in_place(text: Str) {
  file = io.open_to_write("game.txt")
  file.resize(0)
  file.add(text)
}

// More file operations than the game in `suspend_for` makes.
const most_operations = 120

// Starts a game that makes two changes, and suspends it before one of its file operations while
// `meanwhile` runs. The game is left waiting for a line, unless it has stopped.
fn suspend_for<T: Owned>(operation: Int, meanwhile: concurrent fn() -> T) -> (HostProcess, T) {
  (game, result) = sim.pause_at_file_operation(
    operation,
    1m,
    () => {
      started = start_command("--save game.txt")
      started.type_text("play 1\nc1/\nb2/\n")
      expect scenarios.becomes_true(2m, () => {
        started.stdout().contains("Spare: 2 slides.") or started.exit_code() is not none
      })

      started
    },
    _ => meanwhile(),
  )

  if operation == most_operations { expect result is none }  // So no operation was left out.
  (game, result else meanwhile())
}

// It includes any draft that's been left beside the file.
fn files_of_game() -> List<Text> { io.list_names(".").filter(file => file.contains("game")) }

fn end_sitting(game: HostProcess, by_quit: Bool) -> Int? {
  if by_quit { game.type_text("quit\n") } else { game.close_input() }
  game.wait_for_exit(5s)
}

test "a second game is refused until the first has ended, however it ends" with scenarios {
  is_killed = each(false, true)
  scenarios.run(main.main, autostart: false, () => {
    first = start_command("--save game.txt")
    for (lines, awaited) in [("", "Fitted: 0"), ("c1/ b2/\nrun\n", "Sorted!")] {
      tell(first, lines, awaited)
      expect run_command("--save game.txt", input: "next\n")
        == refused("game.txt: in use by another game")
    }

    _ = sit("next\n", "--save other.txt")
    if is_killed { first.signal(:kill) } else { first.type_text("quit\n") }
    expect first.wait_for_exit(5s) is not none
    expect sit("").starts_with(welcome_back("You've sorted 1 of 12 batches, 1 at par."))
  })
}

test "two games that start at once keep each other's scores" with scenarios {
  set_time_limit(120s)
  scenarios.run(main.main, autostart: false, () => {
    scenarios.check_concurrent(
      "--save game.txt",
      "--save game.txt",
      busy: ["in use"],
      first_input: "play 1\nc1/ b2/\nrun\n",
      second_input: "play 2\nc1> d2\\\nrun\n",
    )
  })
}

test "other games can't get in while the first is saving" with scenarios {
  set_time_limit(120s)
  scenarios.run(main.main, autostart: false, () => {
    first = start_command("--save game.txt")
    tell(first, "", "Fitted: 0")
    simulate(only: [], () => {
      others = List.filled_by(2, _ => start_command("--save game.txt", piped_input: "next\n".bytes))
      first.type_text("c1/\nb2/\nrun\n")
      for other in others {
        expect other.wait_for_exit(1h) == 2 and other.stderr().contains("in use")
      }
    })

    tell(first, "", "Sorted!")
    first.close_input()
    expect first.wait_for_exit(5s) == 0
  })
}

test "wherever a game is suspended, it never overwrites the score of one that got in"
    with scenarios {
  set_time_limit(120s)
  (is_saved, disturbance) = (each(false, true), each(harmless))
  scenarios.run(main.main, autostart: false, () => {
    if is_saved { _ = sit("") }
    (first, second) = suspend_for(each(1..=most_operations), () => {
      disturbance.happen()
      run_command("--save game.txt", input: win)
    })

    first.type_text("run\nquit\n")
    code = first.wait_for_exit(5s)
    if second.exit_code == 0 {
      expect read_file("game.txt")?.contains("best c1> d2\\") == true
    } else {
      expect second == refused("game.txt: in use by another game")
      expect code == 0
    }
  })
}

test "a file that's mended while the game waits isn't overwritten" with scenarios {
  scenarios.run(main.main, autostart: false, () => {
    game = start_command("--save game.txt")
    tell(game, "", "Fitted: 0")
    mended = "chutes save 1\nat 2\nend\n"
    write_in_place(mended)
    game.type_text("show\nc1/\n")
    expect game.wait_for_exit(5s) == 2
    expect game.stdout() == sit("show\n", "")
    expect game.stderr() == "chutes: game.txt: changed by another program\n"
    expect read_file("game.txt") == mended
  })
}

test "wherever a game is suspended, it never overwrites what another program put in its file"
    with scenarios {
  set_time_limit(120s)
  is_saved = each(false, true)
  disturbance = each(Disturbance.win_moved_in, :win_written_in_place)
  scenarios.run(main.main, autostart: false, () => {
    if is_saved { _ = sit("") }
    (game, _) = suspend_for(each(1..=most_operations), () => disturbance.happen())
    game.type_text("run\nquit\n")
    code = game.wait_for_exit(5s)
    if game.stdout().contains("Welcome back. You've sorted 1") {
      // It came before the game had read the file.
      expect code == 0 and sit("").contains("Welcome back. You've sorted 2")
    } else {
      expect read_file("game.txt") == won
      expect (code, game.stderr()) == disturbance.ending()
    }

    expect files_of_game() == ["game.txt"]
  })
}

test "wherever a game is suspended, it notices an edit that keeps the file's size and time"
    with scenarios {
  set_time_limit(120s)
  scenarios.run(main.main, autostart: false, () => {
    _ = sit("")
    (game, mended) = suspend_for(each(1..=most_operations), () => {
      was = io.stat("game.txt") else panic("no file")
      text = io.read_text("game.txt").replace("at 1", "at 2")
      write_in_place(text)
      file_details.set_times("game.txt", was.modified, was.modified)
      text
    })

    game.type_text("run\nquit\n")
    code = game.wait_for_exit(5s)
    if game.stdout().contains("Both Families") {
      expect code == 0  // It came before the game had read the file.
    } else {
      expect read_file("game.txt") == mended
      expect (code, game.stderr()) == (2, "chutes: game.txt: changed by another program\n")
    }
  })
}

test "on a disk that can't swap files, only a save's rename itself is unguarded" with scenarios {
  set_time_limit(120s)
  scenarios.run(main.main, autostart: false, () => {
    scenarios.main_host().edit_disk(disk => { disk.supports_swaps = false })
    var losses = 0
    for operation in 1..=most_operations {
      write_file("game.txt", "chutes save 1\nat 1\nend\n")
      (game, _) = suspend_for(operation, () => move_in(won))
      game.close_input()
      expect game.wait_for_exit(5s) is not none
      if not sit("").contains("You've sorted 1") { losses += 1 }
    }

    expect losses == 2  // one for each save
  })
}

test "`quit` saves a game again if its file was removed" with scenarios {
  scenarios.run(main.main, autostart: false, () => {
    game = start_command("--save game.txt")
    tell(game, win, "Sorted!")
    io.remove("game.txt")
    game.type_text("quit\n")
    expect game.wait_for_exit(5s) == 0
    expect read_file("game.txt") == won
  })
}

test "whenever its file is lost, a game goes on, and ends with every change in it" with scenarios {
  set_time_limit(120s)
  (disturbance, by_quit) = (each(harmless), each(false, true))
  scenarios.run(main.main, autostart: false, () => {
    (game, _) = suspend_for(each(1..=most_operations), () => disturbance.happen())
    expect (end_sitting(game, by_quit), game.stderr()) == disturbance.ending()
    expect read_file("game.txt")
      == "chutes save 1\nbatch 1\nundo\nundo c1/\nwall c1/ b2/\nat 1\nend\n"
    expect files_of_game() == ["game.txt"]
  })
}

test "a game that can't be left in its file ends as a failed save does" with scenarios {
  disturbance = each(Disturbance.win_moved_in, :win_written_in_place, :emptied_on_a_full_disk)
  by_quit = each(false, true)
  scenarios.run(main.main, autostart: false, () => {
    game = start_command("--save game.txt")
    tell(game, "c1/\n", "Fitted: 1")
    disturbance.happen()

    left = read_file("game.txt")
    game.type_text("hint\n")
    expect (end_sitting(game, by_quit), game.stderr()) == disturbance.ending()
    scenarios.set_disk_fault(:ok)
    expect game.stdout() == sit("c1/\nhint\n", "")
    expect read_file("game.txt") == left
  })
}
