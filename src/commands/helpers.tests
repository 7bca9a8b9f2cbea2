// What the commands' tests share. They run the real main on a simulated machine.
import server/scenarios
import ../layout_file
import ../main

// Runs a test's commands on a machine that has the full layout in the file "full".
pub fn with_tool(scene: fn()) {
  scenarios.run(main.main, autostart: false, files: [("full", layout_file.template())], scene)
}

// Returns the full layout's file with these fields cut to a width, or left out if that's none.
// The cut fields' lines move to the end.
pub fn cut_layout(cuts: [(Str, Int?)]) -> Text {
  var lines = layout_file.template().lines().map(line => "{line}\n")
  for (label, width) in cuts {
    at = lines.find_where(line => line.starts_with("{label} ")) else panic("no such field")
    _ = lines.remove(at)
    if width is some(bits) { lines.push("{label} {bits}\n") }
  }

  lines.join("")
}
