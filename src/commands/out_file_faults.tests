// Tries --out with each way to lose a report, at each moment of a hunt, and with each kind of path.
// These tests call main itself, so that they can reach into its output and its disk as it runs.
import file_details
import io
import sim { always }
import system { FakeDisk, FakeEnv, FakeLog }
import unix { FakeStderr }
import ../compare
import ../layout { Layout }
import ../layout_file
import ../main
import ../match_file
import ../state { Field }
import ./helpers { cut_layout }

// Standard output that takes `room` bytes, and then fails one write. It would take any later ones.
shared type LossyOutput { room: Size? = none, reason: system.FsError = :closed, out: List<u8> = [] }

LossyOutput is Stdout {
  fn write(edit self, _data: [u8]) { panic("a buffered write can't say that it was lost") }
  fn flush(edit self) -> Stdout.flush { :done }

  fn write_unbuffered(edit self, data: [u8], _more_ms: Int) -> Stdout.write_unbuffered {
    @out.extend(data)
    if @room is some(room) and @out.size > room {
      @out.truncate(room)
      @room = none
      return :failed(@reason)
    }

    :done
  }
}

// Each test gets a new machine. The tests in out_file.tests can't share a file with these fakes.
with Fs, Disk, FileInfo, FileControl = FakeDisk.new(),
  Env = FakeEnv { trusts_arguments: true },
  Stdout = LossyOutput {},
  Stderr = FakeStderr.new(),
  Log = FakeLog.new()

test "wherever a report is lost, --out gets the same reproduction or is said to have failed" {
  Fs.files["cut"] = copy cut_layout([("clock", none)]).bytes
  Env.arguments = ["hunt", "cut", "--matches", "1", "--frames", "9", "--out", "case"]
  expect main.main() == 1
  (whole_report, reproduction) = (replace(edit Stdout.out, []), io.read("case"))

  // Each line is lost from its first byte, and from its last.
  room = each(
    List
      .filled_by(whole_report.size, at => at)
      .filter(at => at == 0 or whole_report[at - 1..=at].has('\n'))
  )

  Stdout.room = room
  Stdout.reason = each(:closed, :full)
  Stderr.fails = each(false, true)
  can_save = each(true, false)
  io.save("case", "earlier")
  if not can_save { Fs.free_bytes = 0 }

  expect main.main() == 3
  expect Stdout.out == whole_report[..room]
  expect io.read("case") == if can_save { reproduction[..] } else { "earlier".bytes }
  expect Log.lines[0].starts_with("desync: output was lost: ")
  expect Log.lines[1..] == if can_save { [] } else { ["desync: case: the disk is full"] }
}

test "a fit saves its layout or says that it couldn't, whether or not its report is lost" {
  Fs.files["cut"] = copy cut_layout([("clock", none)]).bytes
  Env.arguments = ["fit", "cut", "--matches", "1", "--frames", "9", "--out", "fitted"]
  expect main.main() == 1
  (whole_report, fitted) = (replace(edit Stdout.out, []), io.read("fitted"))

  room: Size? = each(none, 0, whole_report.size - 1)
  Stdout.room = room
  can_save = each(true, false)
  io.save("fitted", "earlier")
  if not can_save { Fs.free_bytes = 0 }

  expect main.main() == if room is none and can_save { 1 } else { 3 }
  expect Stdout.out == whole_report[..room else whole_report.size]
  expect io.read("fitted") == if can_save { fitted[..] } else { "earlier".bytes }

  lost = Int(room is not none)
  expect Log.lines[..lost].all(line => line.starts_with("desync: output was lost: "))
  expect Log.lines[lost..] == if can_save { [] } else { ["desync: fitted: the disk is full"] }
}

fn is_match_that_fails(contents: [u8], layout: Layout, field: Field) -> Bool {
  text = contents.utf8() else return false
  frames = match_file.parse(text) catch _ { return false }
  text.ends_with("\n") and compare.check(layout, frames).desync?.field == field
}

test "at every moment after a hunt tells of a desync, --out has a match that fails in that field" {
  (label, width) = each(("clock", 5), ("p2.stun", 0), ("p3.load", 2))
  text = cut_layout([(label, width)])
  Fs.files["cut"] = copy text.bytes
  if each(true, false) { io.save("case", "# an earlier reproduction\n.+1 . . .\n") }
  file_details.make_symlink("case", "link")

  Env.arguments = ["hunt", "cut", "--matches", "16", "--frames", "100", "--seed", "7"]
    + ["--shrink-work", "2000", "--out", each("case", "link")]
  (field, layout) = (Field.labeled(label) else panic("no such field"), layout_file.parse(text))
  expect always(
    () => Stdout.out.is_empty() or is_match_that_fails(Fs.files.get("case") else [], layout, field),
    main.main,
  ) == 1
}

table Name     | text: Str {
  folder       | "folder"
  file         | "file"
  missing      | "missing"
  here         | "."
  up           | "folder/.."
  nothing      | ""
  to_folder    | "to_folder"
  to_file      | "to_file"
  to_missing   | "to_missing"
  into_missing | "into_missing"
}

test "on a sound disk, --out is refused before the work just if nothing can be saved there" {
  Fs.files["cut"] = copy cut_layout([("clock", none)]).bytes
  Fs.files["file"] = []
  Fs.files["folder/file"] = []
  file_details.make_symlink("folder", "to_folder")
  file_details.make_symlink("file", "to_file")
  file_details.make_symlink("missing", "to_missing")
  file_details.make_symlink("missing/file", "into_missing")
  before = io.walk(".", _ => true).map(entry => copy entry.name)

  out = "./{each(Name.all).text}/{each(Name.all).text}"
  Env.arguments = [each("hunt", "fit"), "cut", "--matches", "1", "--frames", "9", "--out", out]
  exit_code = main.main()
  after = io.walk(".", _ => true).map(entry => copy entry.name)

  io.save(system.any_path(out), "a plain save") catch _ {
    expect exit_code == 2 and Stdout.out.is_empty() and Stderr.bytes.is_empty()
    expect Log.lines.size == 1 and Log.lines[0].starts_with("desync: {out}: ")
    expect after == before
    return
  }

  expect exit_code == 1
}
