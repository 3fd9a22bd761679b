// One save, from start to end. The file is only ever replaced whole.
//
// 1. Reclaim the file, in case it has been removed or replaced since the last save.
// 2. Start a draft beside it. A name can have only one draft at a time, so games take turns to save
//    under it. The file's lock can't see to that, since it keeps nobody out once the file is
//    removed.
// 3. Lock the draft, fill it and sync it.
// 4. Look that the file is still as it was, and swap the two.
// 5. Look again at the file that came out, since other programs take no turns. Remove it if it's as
//    it was. Otherwise swap back, and start again.
//
// Where files can't be swapped, step 4 renames the draft over the file, and there's no step 5.
part of save_file

// If anything happens to the file during the save, this starts again, to find out what.
pub fn SaveFile.write(edit self, text: Str) {
  loop {
    @reclaim()
    @locked = @try_to_replace(text) else continue
    @known = copy text.bytes
    return
  }
}

// Returns the new file, locked, or none if the old one was disturbed.
fn SaveFile.try_to_replace(self, text: Str) -> io.File? {
  original_stat = @locked.stat()
  target = file_details.resolve_link(@path)
  file_details.with_parent(target, (folder, name) => {
    draft = Draft.start(target, folder, name)
    is_saved = {
      draft.fill(text)
      Replacement { draft, original: self, original_stat }.carry_out()
    } catch e {
      draft.discard()
      fail e
    }

    if is_saved { return take draft.file }
    draft.discard()
    none
  })
}

// A filled draft, and the only file that it may replace.
type Replacement { draft: read Draft, original: read SaveFile, original_stat: io.Stat }

// Returns whether the draft took the original's place.
fn Replacement.carry_out(self) -> Bool { @by_swap() else @by_rename() }

// Returns none where files can't be swapped.
fn Replacement.by_swap(self) -> Bool? {
  aside = try @draft.own_name()
  if not @is_original_at(@draft.name) { return false }
  match @draft.swap(aside) {
    :done => @keep_or_swap_back(aside)
    :failed(:missing) => false
    :failed(reason) => fail @draft.file.error(reason)
    :unsupported => none
  }
}

// Removes the file that a swap has put `aside` if it's the original, and otherwise puts it back.
fn Replacement.keep_or_swap_back(self, aside: Str) -> Bool {
  // The look comes last, so that it sees a write that was under way during the swap.
  is_saved = {
    io.sync_parent(@draft.target)
    @is_original_at(aside)
  } catch e {
    @draft.swap_back(aside)
    fail e
  }

  if is_saved { @draft.folder.remove(aside, durable: false) } else { @draft.swap_back(aside) }
  is_saved
}

fn Replacement.by_rename(self) -> Bool {
  if not @is_original_at(@draft.name) { return false }
  @draft.rename()
  true
}

// The look of steps 4 and 5. Nothing belongs between it and a swap or a rename that follows it.
fn Replacement.is_original_at(self, name: Str) -> Bool {
  // The name is looked up last, since that takes no longer for a long game.
  @original.contents() is not :foreign and @draft.folder.stat(name) == @original_stat
}

// A file beside `target`, which is `name` in `folder`, that's to take its place.
type Draft { file: io.File, target: Path, folder: read io.Folder, name: Str }

// No other game can save under this name while the draft is beside it.
fn Draft.start(target: Path, folder: io.Folder, name: Str) -> Draft {
  match take Disk.draft_in_turn(folder.handle, system.raw_name_bytes(name), :writable, 0o666) {
    :ok(handle) => Draft { file: io.File.of(handle, name), target, folder, name }
    :failed(:busy) => fail Clash.in_use
    :failed(reason) => fail folder.error(name, reason)
  }
}

// If this fails, the next save removes it.
fn Draft.discard(self) { _ = Disk.unlink(@file.handle) }

fn Draft.fill(self, text: Str) {
  @file.lock(0s)  // Before it takes the name, or another game could get in first.
  @file.add(text)
  @file.sync()
}

// It's none if the system can't say.
fn Draft.own_name(self) -> Text? {
  :ok(path) = FileInfo.real_path_of(@file.handle) else return none
  try path.cut_last('/').1
}

fn Draft.swap(self, aside: Str) -> FileControl.swap_in {
  (from, to) = (system.raw_name_bytes(aside), system.raw_name_bytes(@name))
  FileControl.swap_in(@folder.handle, from, @folder.handle, to)
}

fn Draft.swap_back(self, aside: Str) {
  // Whatever has taken the draft's place since is newer still.
  if not is_same(@folder.stat(@name), @file) { return }
  if @swap(aside) is :failed(reason) and reason != :missing { fail @file.error(reason) }
  io.sync_parent(@target)
}

fn Draft.rename(self) {
  match Disk.publish(@file.handle, even_if_canceled: true, stays_open: true) {
    :done => io.sync_parent(@target)
    :failed(reason) => fail @file.error(reason)
    :timed_out | :canceled | :malformed => fail @file.error(:other)
  }
}
