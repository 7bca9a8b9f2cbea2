// Reads the layout and the match that a command is given, and says where any mistake in them is.
import cli
import io
import ../layout { Layout }
import ../layout_file
import ../match_file
import ../runs { Frame }
import ../source { Mistake }
import ../timeline
import ./exit { Failure }

// The layout and its text come from one read, since the file may be a pipe, or may change.
pub data LayoutFile { layout: Layout, text: Text }

pub fn read_layout(file: cli.File) -> LayoutFile {
  claim if succeeds {
    last io.read_text returned text
      and result.layout == layout_file.parse(text)
      and result.text == text
  }

  text = read_text(file)
  layout = layout_file.parse(text) catch mistake { fail failure_for(file, mistake) }
  LayoutFile { layout, text }
}

// For a command's claims: whether this is the layout that it read from the user's file.
pub spec fn was_read(layout: Layout) -> Bool {
  last read_layout returned loaded and layout == loaded.layout
}

pub fn read_match(file: cli.File) -> List<Frame> {
  claim if succeeds {
    last io.read_text returned text
      and result == match_file.parse(text)
      and timeline.forces_a_rewind(result)
  }

  text = read_text(file)
  frames = match_file.parse(text) catch mistake { fail failure_for(file, mistake) }
  if frames.is_empty() {
    fail Failure.bad_input("{file.text()}: the match has no frames")
  }

  if not runs.has_late_input(frames) {
    fail Failure.bad_input("{file.text()}: the match has no late input")
  }

  frames
}

fn read_text(file: cli.File) -> Text {
  io.read_text(file.path()) catch error { fail Failure.bad_input("{error.unquoted()}") }
}

fn failure_for(file: cli.File, mistake: Mistake) -> Failure {
  Failure.bad_input("{file.text()}:{mistake.line_number}: {mistake.message}")
}
