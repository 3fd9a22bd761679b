// A file that one game at a time may have. draft.stet has how a save replaces it.
//
// The lock is on the file itself, so it holds under every name and ends with the game. A lock file
// beside it would need the limits in package.stet to allow every folder.
part draft

import file_details
import io
import system
import unix { FileControl, FileInfo }

pub table Clash | message: Str {
  in_use        | "in use by another game"
  replaced      | "another file has taken its place"
  changed       | "changed by another program"
}

pub type SaveFile {
  path: Path,
  locked: io.File,
  known: List<u8> = [],  // the bytes that were last read or saved
}

pub type Contents =
  | known    // what this game last read or saved
  | empty    // nothing, so a save has nothing to overwrite
  | foreign  // someone else's work

fn is_same(named: io.Stat?, file: io.File) -> Bool {
  named is some(found) and found.is_same_file(file.stat())
}

// Makes an empty file if it's missing.
fn open_locked(path: Path) -> io.File {
  loop {
    file = io.open_to_write(path)
    if file.stat().kind != :file { fail file.error(:not_file) }
    file.lock(0s) catch io.Error { reason: :busy, .. } { fail Clash.in_use }

    // It may have been replaced since it was opened, as by a game that then let go of it.
    if is_same(io.stat(path), file) { return file }
  }
}

pub fn SaveFile.open(take path: Path) -> SaveFile {
  locked = open_locked(path)

  // Find out now if a save couldn't start. This comes after the lock, so that a game that's refused
  // never takes a turn from the one that has the file.
  target = file_details.resolve_link(path)
  file_details.with_parent(target, (folder, name) => {
    // A draft would be denied too, but the runtime would then print a line of its own.
    access = FileControl.check_write_access_in(folder.handle, system.raw_name_bytes(name), false)
    if access is :failed(reason) { fail folder.error(name, reason) }
    Draft.start(target, folder, name).discard()
  })

  SaveFile { path, locked }
}

pub fn SaveFile.read(edit self) -> List<u8> {
  @known = @locked.read_all()
  @known
}

fn SaveFile.contents(self) -> Contents {
  found = @locked.read_all(@known.size) catch io.Error { reason: :too_large, .. } {
    return :foreign
  }

  if found == @known { :known } else if found.is_empty() { :empty } else { :foreign }
}

// Locks whichever file is at the path now, and makes one if it's missing. Fails if another game has
// it, or it holds someone else's work.
fn SaveFile.reclaim(edit self) {
  if not is_same(io.stat(@path), @locked) {
    // It was moved or removed, so another game could have started in its place.
    found = open_locked(@path)
    if found.size() > 0 { fail Clash.replaced }
    @locked = found
  }

  if @contents() is :foreign { fail Clash.changed }
}

// A file that had gone missing is made again, and so is found empty.
pub fn SaveFile.reclaim_and_look(edit self) -> Contents {
  @reclaim()
  @contents()
}
