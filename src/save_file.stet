// A file that one game at a time may have, and that's only ever replaced whole.
//
// The lock is on the file itself, so it holds under every name and ends with the game. A lock file
// beside it would need the limits in package.stet to allow every folder. That lock can't keep a
// game out once the file has been removed, so each save also takes a turn at the name, by its
// draft.
//
// Other programs take no turns. So a save swaps its draft with the file, looks at what it took out,
// and swaps back if that isn't what it meant to replace.
import file_details
import io
import system
import unix { FileControl, FileInfo }

pub table Clash | message: Str {
  in_use        | "in use by another game"
  replaced      | "another file has taken its place"
  changed       | "changed by another program"
}

pub type SaveFile {
  path: Path,
  locked: io.File,
  known: List<u8> = [],  // the bytes that were last read or saved
}

pub type Contents =
  | known    // what this game last read or saved
  | empty    // nothing, so a save has nothing to overwrite
  | foreign  // someone else's work

fn is_same(named: io.Stat?, file: io.File) -> Bool {
  named is some(found) and found.is_same_file(file.stat())
}

// Makes an empty file if it's missing.
fn open_locked(path: Path) -> io.File {
  loop {
    file = io.open_to_write(path)
    if file.stat().kind != :file { fail file.error(:not_file) }
    file.lock(0s) catch io.Error { reason: :busy, .. } { fail Clash.in_use }

    // It may have been replaced since it was opened, as by a game that then let go of it.
    if is_same(io.stat(path), file) { return file }
  }
}

pub fn SaveFile.open(take path: Path) -> SaveFile {
  locked = open_locked(path)

  // Find out now if a save couldn't start. This comes after the lock, so that a game that's refused
  // never takes a turn from the one that has the file.
  target = file_details.resolve_link(path)
  file_details.with_parent(target, (folder, name) => {
    // A draft would be denied too, but the runtime would then print a line of its own.
    access = FileControl.check_write_access_in(folder.handle, system.raw_name_bytes(name), false)
    if access is :failed(reason) { fail folder.error(name, reason) }
    Draft.start(target, folder, name).discard()
  })

  SaveFile { path, locked }
}

pub fn SaveFile.read(edit self) -> List<u8> {
  @known = @locked.read_all()
  @known
}

fn SaveFile.contents(self) -> Contents {
  found = @locked.read_all(@known.size) catch io.Error { reason: :too_large, .. } {
    return :foreign
  }

  if found == @known { :known } else if found.is_empty() { :empty } else { :foreign }
}

// Locks whichever file is at the path now, and makes one if it's missing. Fails if another game has
// it, or it holds someone else's work.
fn SaveFile.reclaim(edit self) {
  if not is_same(io.stat(@path), @locked) {
    // It was moved or removed, so another game could have started in its place.
    found = open_locked(@path)
    if found.size() > 0 { fail Clash.replaced }
    @locked = found
  }

  if @contents() is :foreign { fail Clash.changed }
}

// A file that had gone missing is made again, and so is found empty.
pub fn SaveFile.reclaim_and_look(edit self) -> Contents {
  @reclaim()
  @contents()
}

// If anything happens to the file during the save, this starts again, to find out what.
pub fn SaveFile.write(edit self, text: Str) {
  loop {
    @reclaim()
    before = @locked.stat()
    target = file_details.resolve_link(@path)

    // The name is looked up last, since that takes no longer for a long game.
    saved = replace_if(target, text, (folder, name) => {
      @contents() is not :foreign and folder.stat(name) == before
    })

    @locked = saved else continue
    @known = copy text.bytes
    return
  }
}

// Replaces `target` if `is_expected` accepts the file that's there, and returns the new one,
// locked.
fn replace_if(
  target: Path,
  text: Str,
  is_expected: fn(io.Folder, Str) -> Bool fails io.Error,
) -> io.File? {
  file_details.with_parent(target, (folder, name) => {
    draft = Draft.start(target, folder, name)
    is_saved = {
      draft.fill(text)
      draft.take_name(candidate => is_expected(folder, candidate))
    } catch e {
      draft.discard()
      fail e
    }

    if is_saved { return take draft.file }
    draft.discard()
    none
  })
}

// A file beside `target`, which is `name` in `folder`, that's to take its place.
type Draft { file: io.File, target: Path, folder: read io.Folder, name: Str }

// No other game can save under this name while the draft is beside it.
fn Draft.start(target: Path, folder: io.Folder, name: Str) -> Draft {
  match take Disk.draft_in_turn(folder.handle, system.raw_name_bytes(name), :writable, 0o666) {
    :ok(handle) => Draft { file: io.File.of(handle, name), target, folder, name }
    :failed(:busy) => fail Clash.in_use
    :failed(reason) => fail folder.error(name, reason)
  }
}

// If this fails, the next save removes it.
fn Draft.discard(self) { _ = Disk.unlink(@file.handle) }

fn Draft.fill(self, text: Str) {
  @file.lock(0s)  // Before it takes the name, or another game could get in first.
  @file.add(text)
  @file.sync()
}

// Nothing belongs between a look and the swap or the rename that follows it.
fn Draft.take_name(self, is_expected: fn(Str) -> Bool fails io.Error) -> Bool {
  if @own_name() is some(aside) {
    if not is_expected(@name) { return false }
    match @swap(aside) {
      :done => return @settle(aside, is_expected)
      :failed(:missing) => return false
      :failed(reason) => fail @file.error(reason)
      :unsupported => {}
    }
  }

  if not is_expected(@name) { return false }
  @publish()
  true
}

// It's none if the system can't say.
fn Draft.own_name(self) -> Text? {
  :ok(path) = FileInfo.real_path_of(@file.handle) else return none
  try path.cut_last('/').1
}

fn Draft.swap(self, aside: Str) -> FileControl.swap_in {
  (from, to) = (system.raw_name_bytes(aside), system.raw_name_bytes(@name))
  FileControl.swap_in(@folder.handle, from, @folder.handle, to)
}

// Removes the file that a swap has put `aside`, or else puts it back.
fn Draft.settle(self, aside: Str, is_expected: fn(Str) -> Bool fails io.Error) -> Bool {
  // The look comes last, so that it sees a write that was under way during the swap.
  is_saved = {
    io.sync_parent(@target)
    is_expected(aside)
  } catch e {
    @swap_back(aside)
    fail e
  }

  if is_saved { @folder.remove(aside, durable: false) } else { @swap_back(aside) }
  is_saved
}

fn Draft.swap_back(self, aside: Str) {
  // Whatever has taken the draft's place since is newer still.
  if not is_same(@folder.stat(@name), @file) { return }
  if @swap(aside) is :failed(reason) and reason != :missing { fail @file.error(reason) }
  io.sync_parent(@target)
}

fn Draft.publish(self) {
  match Disk.publish(@file.handle, even_if_canceled: true, stays_open: true) {
    :done => io.sync_parent(@target)
    :failed(reason) => fail @file.error(reason)
    :timed_out | :canceled | :malformed => fail @file.error(:other)
  }
}
