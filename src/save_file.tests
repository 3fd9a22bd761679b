import system { FakeDisk }

with Fs, Disk, FileInfo, FileControl = FakeDisk.new()

fn holding(text: Str) -> SaveFile {
  var file = SaveFile.open("game")
  file.write(text)
  file
}

fn opened(path: Path) -> List<u8> {
  var file = SaveFile.open(path)
  file.read()
}

test "a file is in use from its opening, through every save, until it's let go" {
  var first = SaveFile.open("game")
  expect first.read().is_empty()
  for text in ["one", "two"] {
    expect SaveFile.open("game") fails Clash.in_use
    first.write(text)
  }

  expect opened("other").is_empty()
  _ = take first
  expect opened("game") == "two".bytes
  expect io.list_names(".") == ["game", "other"]
}

test "a file is in use under each of its names" {
  _first = holding("one")
  file_details.make_symlink("game", "soft")
  file_details.make_hard_link("game", "hard")
  expect SaveFile.open("./game") fails Clash.in_use
  expect SaveFile.open("soft") fails Clash.in_use
  expect SaveFile.open("hard") fails Clash.in_use
}

test "a save goes through a link, and keeps the file's permissions" {
  _ = holding("one")
  file_details.chmod("game", 0o640)
  file_details.make_symlink("game", "link")
  var file = SaveFile.open("link")
  expect file.read() == "one".bytes
  file.write("two")
  expect io.read_text("game") == "two" and file_details.link_target("link") == "game".bytes
  expect file_details.metadata("game", follow: false)?.mode == 0o640
}

test "a save that fails leaves the old file, still in use" {
  var file = holding("one")
  Fs.free_bytes = 1
  expect file.write("two") fails io.Error { reason: :full, .. }
  expect io.read_text("game") == "one" and io.list_names(".") == ["game"]
  expect SaveFile.open("game") fails Clash.in_use
}

test "a file that was removed is made again" {
  var file = holding("one")
  io.remove("game")
  file.write("two")
  expect io.read_text("game") == "two"
  expect SaveFile.open("game") fails Clash.in_use
}

test "a file is only saved over if it's empty, or has the bytes that were last read or saved" {
  (was_read, found) = (each(false, true), each("", "one", "on", "one\n", "One", "old"))
  io.save("game", if was_read { "one" } else { "old" })
  var file = SaveFile.open("game")
  _ = file.read()
  if not was_read { file.write("one") }

  other = io.open_to_write("game")
  other.resize(0)
  other.add(found)
  if found is "" | "one" {
    file.write("two")
    expect io.read_text("game") == "two"
  } else {
    expect file.write("two") fails Clash.changed
    expect io.read_text("game") == found and io.stat("game") == other.stat()
  }

  expect io.list_names(".") == ["game"]
}

test "a game that started in place of a removed file isn't overwritten" {
  var first = holding("one")
  io.remove("game")
  second = holding("theirs")
  expect first.write("two") fails Clash.in_use
  _ = take second
  expect first.write("two") fails Clash.replaced
  expect io.read_text("game") == "theirs"
}

test "what can't hold a game is refused" {
  io.make_folders("folder")
  _ = holding("one")
  file_details.chmod("game", 0o444)
  expect SaveFile.open("game") fails io.Error { reason: :denied, .. }
  expect SaveFile.open("folder") fails io.Error { reason: :is_folder, .. }
  expect SaveFile.open("/dev/null") fails io.Error { reason: :not_file, .. }
  expect SaveFile.open("nowhere/game") fails io.Error { reason: :missing, .. }
  expect io.list_names(".") == ["folder", "game"]
}

test "a hard link keeps the older game after a save, and is then a file of its own" {
  var first = holding("one")
  file_details.make_hard_link("game", "hard")
  first.write("two")
  var second = SaveFile.open("hard")
  expect second.read() == "one".bytes
  second.write("theirs")
  first.write("three")
  expect io.read_text("game") == "three" and io.read_text("hard") == "theirs"
}

test "if a symbolic link is removed, the game is saved again under its name" {
  file_details.make_symlink("game", "link")
  var file = SaveFile.open("link")
  file.write("one")
  io.remove("link")
  expect file.reclaim_and_look() == :empty
  file.write("two")
  expect io.read_text("link") == "two" and io.read_text("game") == "one"
}

test "a swap isn't undone over a file that came after it" {
  original = holding("one")
  original_stat = original.locked.stat()
  is_saved = file_details.with_parent("game", (folder, name) => {
    draft = Draft.start("game", folder, name)
    draft.fill("two")
    aside = draft.own_name() else panic("a draft with no name")
    expect draft.swap(aside) is :done

    // The original is edited, which calls for a swap back, but a newer file then moves in.
    original.locked.add(" more")
    io.save("other", "newest")
    io.rename("other", "game")
    Replacement { draft, original, original_stat }.keep_or_swap_back(aside)
  })

  expect not is_saved and io.read_text("game") == "newest"
}
