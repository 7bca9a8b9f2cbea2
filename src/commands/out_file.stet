// All that's done with the file that --out names. A command calls `check` before it does any work,
// and `save` at its end. In between, a hunt calls `save_unshrunk`, since shrinking can take long.
import cli
import io
import system { Disk }
import unix { FileInfo }
import ../match_file
import ../runs { Frame }
import ./exit { Failure }

// Refuses an --out that's the layout, or is no place for a file.
pub fn check(out: cli.File, layout_source: cli.File) {
  is_layout = {
    check_place(out)
    io.is_same_file(layout_source.path(), out.path())
  } catch error {
    fail Failure.bad_input("{error.unquoted()}")
  }

  if is_layout { fail Failure.bad_input("--out is the layout") }
}

// For a command's claims: whether this path has passed `check`.
pub spec fn was_checked(path: Path) -> Bool {
  any check(out, _) returned _ { identical(out.path(), path) }
}

// Saves a match to stand in for its reproduction, in case the shrinking is stopped. A failure is
// only a warning, since the reproduction is smaller and may still be saved.
pub fn save_unshrunk(path: Path, frames: [Frame]) {
  // It writes only this match, and only there.
  claim before write(written, text) {
    identical(written, path)
      and last match_file.format(frames) returned formatted
      and text == formatted
  }

  // It always tries, if it finds that the reproduction could replace what it writes.
  claim is_replaceable(path) called
  claim after is_replaceable(_) returned true { write called }

  {
    if is_replaceable(path) { write(path, match_file.format(frames)) }
  } catch error {
    io.print_error("desync: couldn't save the match before shrinking it: {error.unquoted()}")
  }
}

pub fn save(path: Path, text: Str) {
  write(path, text) catch error { fail Failure.output_lost("{error.unquoted()}") }
}

// Replacing the file that standard output goes to would lose the report, so that one is added to.
fn write(path: Path, text: Str) {
  if is_stdout(path) { io.write_stdout(text) } else { io.save_or_print(path, add => add(text)) }
}

// This is pub only so that the claim in main.stet can call it.
pub fn stdout() -> Path { "/dev/stdout" }

fn is_stdout(path: Path) -> Bool { io.is_same_file(path, stdout()) }

// Fails if the path names a folder, or isn't in a folder that exists. It creates nothing.
fn check_place(out: cli.File) {
  path = out.path()
  kind = io.stat(path)?.kind
  if kind == :folder or out.text().ends_with("/") {
    fail io.Error { path: out.text(), reason: :is_folder }
  }

  if kind is not none { return }

  // Unlike a stat of the folder, this needs no access to anything but --out.
  if FileInfo.open_parent(path, :read) is :failed(reason) and reason is :missing | :not_folder {
    fail io.Error { path: out.text(), reason }
  }

  if is_link_to_no_file(path) { fail io.Error { path: out.text(), reason: :missing } }
}

// Whether a save would put a new file there, which a later save can replace.
fn is_replaceable(path: Path) -> Bool {
  io.stat(path)?.kind is none | some(:file) and not is_link_to_no_file(path) and not is_stdout(path)
}

// Whether it's a link that gives a save no file to replace or create. Such a link leads into a
// missing folder, or to an open stream, as /dev/stderr does.
fn is_link_to_no_file(path: Path) -> Bool {
  io.stat_no_follow(path)?.kind == :link and Disk.save_target(path) is :same
}
