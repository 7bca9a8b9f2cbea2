// Finds out what the path in --out leads to.
import cli
import io
import system { Disk }
import unix { FileInfo }

pub fn stdout() -> Path { "/dev/stdout" }

pub fn is_stdout(path: Path) -> Bool { io.is_same_file(path, stdout()) }

// Fails if the path names a folder, or isn't in a folder that exists. It creates nothing.
pub fn check_place(out: cli.File) {
  path = out.path()
  kind = io.stat(path)?.kind
  if kind == :folder or out.text().ends_with("/") {
    fail io.Error { path: out.text(), reason: :is_folder }
  }

  if kind is not none { return }

  // Unlike a stat of the folder, this needs no access to anything but --out.
  if FileInfo.open_parent(path, :read) is :failed(reason) and reason is :missing | :not_folder {
    fail io.Error { path: out.text(), reason }
  }

  if is_link_to_no_file(path) { fail io.Error { path: out.text(), reason: :missing } }
}

// Whether it's a link that gives a save no file to replace or create. Such a link leads into a
// missing folder, or to an open stream, as /dev/stderr does.
fn is_link_to_no_file(path: Path) -> Bool {
  io.stat_no_follow(path)?.kind == :link and Disk.save_target(path) is :same
}
