// `desync replay`, which checks a layout on one match.
import cli
import ../compare
import ../report
import ../timeline
import ./console { print }
import ./exit
import ./input_files { read_layout, read_match, was_read }

pub fn run(layout_source: cli.File, inputs: cli.File) -> u8 {
  // A pass is told only if the two runs are the same, for the layout and the match that were read.
  claim before report.clean_replay(frame_count, _, blamed) {
    was_read(blamed)
      and last read_match returned played
      and frame_count == played.size
      and compare.is_verdict(blamed, played, none)
  }

  // A desync is told with the first frame at which they differ, and a field that differs there.
  claim before report.desync(desync, blamed) {
    was_read(blamed)
      and last read_match returned played
      and compare.is_verdict(blamed, played, desync)
  }

  // The exit code says whether there was a desync.
  claim if succeeds {
    last compare.check returned checked and result == exit.code_for(checked.desync)
  }

  // A match that forces no rewind shows nothing, so it never gets a report or passes.
  claim before print(_) {
    last read_match returned played and timeline.forces_a_rewind(played)
  }

  claim if succeeds {
    last read_match returned played and timeline.forces_a_rewind(played)
  }

  layout = read_layout(layout_source).layout
  frames = read_match(inputs)
  verdict = compare.check(layout, frames)
  found = verdict.desync else {
    print(report.clean_replay(frames.size, verdict.effort, layout))
    return exit.clean
  }

  print(report.desync(found, layout))
  exit.desync
}
