// A file that one game at a time may have, and that's only ever replaced whole.
//
// The lock is on the file itself, so it holds under every name and ends with the game. A lock file
// beside it would need the limits in package.stet to allow every folder.
import file_details
import io
import system

pub table Clash | message: Str {
  in_use        | "in use by another game"
  replaced      | "another file has taken its place"
}

pub type SaveFile { path: Path, locked: io.File }

fn is_at(file: io.File, path: Path) -> Bool {
  io.stat(path) is some(named) and named.is_same_file(file.stat())
}

// Makes an empty file if it's missing.
pub fn SaveFile.open(take path: Path) -> SaveFile {
  file = io.open_to_write(path)
  if file.stat().kind != :file { fail file.error(:not_file) }
  file.lock(0s) catch io.Error { reason: :busy, .. } { fail Clash.in_use }

  // Another game may have saved since this was opened, and so let go of it.
  if not is_at(file, path) { fail Clash.in_use }
  SaveFile { path, locked: file }
}

pub fn SaveFile.read(self) -> List<u8> { @locked.read_all() }

pub fn SaveFile.write(edit self, text: Str) {
  // If the file was moved or removed, another game could have started in its place.
  if not is_at(@locked, @path) {
    again = SaveFile.open(@path)
    if again.locked.size() > 0 { fail Clash.replaced }
    self = again
  }

  target = file_details.resolve_link(@path)
  @locked = file_details.with_parent(target, (folder, name) => save_locked(folder, name, text))
  io.sync_parent(target)
}

// This locks the new file before it takes the name. After `io.save`, another game could get in
// first.
fn save_locked(folder: io.Folder, name: Str, text: Str) -> io.File {
  draft = match take Disk.draft(folder.handle, system.raw_name_bytes(name), :writable, 0o666) {
    :ok(handle) => io.File.of(handle, name)
    :failed(reason) => fail folder.error(name, reason)
  }

  publish(draft, text) catch e {
    _ = Disk.unlink(draft.handle)  // If this fails too, the next save removes it.
    fail e
  }

  draft
}

fn publish(draft: io.File, text: Str) {
  draft.lock(0s)
  draft.add(text)
  draft.sync()
  match Disk.publish(draft.handle, even_if_canceled: true, stays_open: true) {
    :done => {}
    :failed(reason) => fail draft.error(reason)
    :timed_out | :canceled | :malformed => fail draft.error(:other)
  }
}
