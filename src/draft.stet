// One save, from start to end. The file is only ever replaced whole.
//
// 1. Reclaim the file, in case it has been removed or replaced since the last save.
// 2. Start a draft beside it. A name can have only one draft at a time, so games take turns to save
//    under it. The file's lock can't see to that, since it keeps nobody out once the file is
//    removed.
// 3. Lock the draft, fill it and sync it.
// 4. Look that the file is still as it was, and swap the two.
// 5. Look again at the file that came out, since other programs take no turns. Remove it if it's as
//    it was. Otherwise swap back, and start again.
//
// Where files can't be swapped, step 4 renames the draft over the file, and there's no step 5.
part of save_file

// If anything happens to the file during the save, this starts again, to find out what.
pub fn SaveFile.write(edit self, text: Str) {
  loop {
    @reclaim()
    before = @locked.stat()
    target = file_details.resolve_link(@path)

    // The name is looked up last, since that takes no longer for a long game.
    saved = replace_if(target, text, (folder, name) => {
      @contents() is not :foreign and folder.stat(name) == before
    })

    @locked = saved else continue
    @known = copy text.bytes
    return
  }
}

// Replaces `target` if `is_expected` accepts the file that's there, and returns the new one,
// locked.
fn replace_if(
  target: Path,
  text: Str,
  is_expected: fn(io.Folder, Str) -> Bool fails io.Error,
) -> io.File? {
  file_details.with_parent(target, (folder, name) => {
    draft = Draft.start(target, folder, name)
    is_saved = {
      draft.fill(text)
      draft.take_name(candidate => is_expected(folder, candidate))
    } catch e {
      draft.discard()
      fail e
    }

    if is_saved { return take draft.file }
    draft.discard()
    none
  })
}

// A file beside `target`, which is `name` in `folder`, that's to take its place.
type Draft { file: io.File, target: Path, folder: read io.Folder, name: Str }

// No other game can save under this name while the draft is beside it.
fn Draft.start(target: Path, folder: io.Folder, name: Str) -> Draft {
  match take Disk.draft_in_turn(folder.handle, system.raw_name_bytes(name), :writable, 0o666) {
    :ok(handle) => Draft { file: io.File.of(handle, name), target, folder, name }
    :failed(:busy) => fail Clash.in_use
    :failed(reason) => fail folder.error(name, reason)
  }
}

// If this fails, the next save removes it.
fn Draft.discard(self) { _ = Disk.unlink(@file.handle) }

fn Draft.fill(self, text: Str) {
  @file.lock(0s)  // Before it takes the name, or another game could get in first.
  @file.add(text)
  @file.sync()
}

// Nothing belongs between a look and the swap or the rename that follows it.
fn Draft.take_name(self, is_expected: fn(Str) -> Bool fails io.Error) -> Bool {
  if @own_name() is some(aside) {
    if not is_expected(@name) { return false }
    match @swap(aside) {
      :done => return @settle(aside, is_expected)
      :failed(:missing) => return false
      :failed(reason) => fail @file.error(reason)
      :unsupported => {}
    }
  }

  if not is_expected(@name) { return false }
  @publish()
  true
}

// It's none if the system can't say.
fn Draft.own_name(self) -> Text? {
  :ok(path) = FileInfo.real_path_of(@file.handle) else return none
  try path.cut_last('/').1
}

fn Draft.swap(self, aside: Str) -> FileControl.swap_in {
  (from, to) = (system.raw_name_bytes(aside), system.raw_name_bytes(@name))
  FileControl.swap_in(@folder.handle, from, @folder.handle, to)
}

// Removes the file that a swap has put `aside`, or else puts it back.
fn Draft.settle(self, aside: Str, is_expected: fn(Str) -> Bool fails io.Error) -> Bool {
  // The look comes last, so that it sees a write that was under way during the swap.
  is_saved = {
    io.sync_parent(@target)
    is_expected(aside)
  } catch e {
    @swap_back(aside)
    fail e
  }

  if is_saved { @folder.remove(aside, durable: false) } else { @swap_back(aside) }
  is_saved
}

fn Draft.swap_back(self, aside: Str) {
  // Whatever has taken the draft's place since is newer still.
  if not is_same(@folder.stat(@name), @file) { return }
  if @swap(aside) is :failed(reason) and reason != :missing { fail @file.error(reason) }
  io.sync_parent(@target)
}

fn Draft.publish(self) {
  match Disk.publish(@file.handle, even_if_canceled: true, stays_open: true) {
    :done => io.sync_parent(@target)
    :failed(reason) => fail @file.error(reason)
    :timed_out | :canceled | :malformed => fail @file.error(:other)
  }
}
