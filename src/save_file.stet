// A file that one game at a time may have, and that's only ever replaced whole.
//
// The lock is on the file itself, so it holds under every name and ends with the game. A lock file
// beside it would need the limits in package.stet to allow every folder. That lock can't keep a
// game out once the file has been removed, so each save also takes a turn at the name, by its
// draft.
import file_details
import io
import system

pub table Clash | message: Str {
  in_use        | "in use by another game"
  replaced      | "another file has taken its place"
}

pub type SaveFile { path: Path, locked: io.File }

fn is_at(file: io.File, path: Path) -> Bool {
  io.stat(path) is some(named) and named.is_same_file(file.stat())
}

// Makes an empty file if it's missing.
pub fn SaveFile.open(take path: Path) -> SaveFile {
  file = io.open_to_write(path)
  if file.stat().kind != :file { fail file.error(:not_file) }
  file.lock(0s) catch io.Error { reason: :busy, .. } { fail Clash.in_use }

  // Another game may have saved since this was opened, and so let go of it.
  if not is_at(file, path) { fail Clash.in_use }
  SaveFile { path, locked: file }
}

pub fn SaveFile.read(self) -> List<u8> { @locked.read_all() }

// If the file was moved or removed, another game could have started in its place.
fn SaveFile.reclaim(edit self) {
  if is_at(@locked, @path) { return }
  again = SaveFile.open(@path)
  if again.locked.size() > 0 { fail Clash.replaced }
  self = again
}

pub fn SaveFile.write(edit self, text: Str) {
  loop {
    @reclaim()
    target = file_details.resolve_link(@path)
    saved = file_details.with_parent(target, (folder, name) => @try_save(folder, name, text))
    @locked = saved else continue
    return io.sync_parent(target)
  }
}

// Returns the new file, or none if the old one no longer has the name.
fn SaveFile.try_save(self, folder: io.Folder, name: Str, text: Str) -> io.File? {
  draft = start_draft(folder, name)
  is_saved = @save_by(draft, folder, name, text) catch e {
    discard(draft)
    fail e
  }

  if is_saved { return draft }
  discard(draft)
  none
}

fn SaveFile.save_by(self, draft: io.File, folder: io.Folder, name: Str, text: Str) -> Bool {
  if folder.stat(name) != @locked.stat() { return false }
  draft.lock(0s)  // Before it takes the name, or another game could get in first.
  draft.add(text)
  draft.sync()
  publish(draft)
  true
}

// No other game can save under this name until the draft has been published or discarded.
fn start_draft(folder: io.Folder, name: Str) -> io.File {
  match take Disk.draft_in_turn(folder.handle, system.raw_name_bytes(name), :writable, 0o666) {
    :ok(handle) => io.File.of(handle, name)
    :failed(:busy) => fail Clash.in_use
    :failed(reason) => fail folder.error(name, reason)
  }
}

// If this fails, the next save removes it.
fn discard(draft: io.File) { _ = Disk.unlink(draft.handle) }

fn publish(draft: io.File) {
  match Disk.publish(draft.handle, even_if_canceled: true, stays_open: true) {
    :done => {}
    :failed(reason) => fail draft.error(reason)
    :timed_out | :canceled | :malformed => fail draft.error(:other)
  }
}
