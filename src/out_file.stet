// Checks and writes the file that --out names, in the way that suits what it leads to.
import cli
import io
import system { Disk }
import unix { FileInfo }

pub fn stdout() -> Path { "/dev/stdout" }

fn is_stdout(path: Path) -> Bool { io.is_same_file(path, stdout()) }

// Replacing the file that standard output goes to would lose the report, so that one is added to.
pub fn write(path: Path, text: Str) {
  if is_stdout(path) { io.write_stdout(text) } else { io.save_or_print(path, add => add(text)) }
}

// Fails if the path names a folder, or isn't in a folder that exists. It creates nothing.
pub fn check_place(out: cli.File) {
  path = out.path()
  kind = io.stat(path)?.kind
  if kind == :folder or out.text().ends_with("/") {
    fail io.Error { path: out.text(), reason: :is_folder }
  }

  if kind is not none { return }

  // Unlike a stat of the folder, this needs no access to anything but --out.
  if FileInfo.open_parent(path, :read) is :failed(reason) and reason is :missing | :not_folder {
    fail io.Error { path: out.text(), reason }
  }

  if is_link_to_no_file(path) { fail io.Error { path: out.text(), reason: :missing } }
}

// Whether a save would put a new file there, which a later save can replace.
pub fn is_replaceable(path: Path) -> Bool {
  io.stat(path)?.kind is none | some(:file) and not is_link_to_no_file(path) and not is_stdout(path)
}

// Whether it's a link that gives a save no file to replace or create. Such a link leads into a
// missing folder, or to an open stream, as /dev/stderr does.
fn is_link_to_no_file(path: Path) -> Bool {
  io.stat_no_follow(path)?.kind == :link and Disk.save_target(path) is :same
}
