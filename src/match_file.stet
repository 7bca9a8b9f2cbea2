// The file that holds a match's inputs. A line is one frame, with a word for each player:
//
//   n e s w or .   walk that way, or stand still
//   !              and hold dash down, as in e! or .!
//   +3             and arrive 3 frames late, as in e!+3
//
// A fifth word, such as x20, repeats the frame.
import ./game { Direction, Input }
import ./runs { Frame, max_delay, max_frames }
import ./source { Line }
import ./state { player_count }

const column_width = 7

pub fn format(frames: [Frame]) -> Text {
  var text = ""
  for same in frames.chunks_by(frame => frame) {
    var line = ""
    for player in 0..player_count {
      line.add(
        "{format_input(same[0].inputs[player], same[0].delays[player]).pad_end(column_width - 1)} "
      )
    }

    if same.size > 1 { line.add("x{same.size}") }
    text.add("{line.trim_end()}\n")
  }

  text
}

fn format_input(input: Input, delay: u8) -> Text {
  var word: Text = symbol(input.walk)
  if input.dash { word.add("!") }
  if delay > 0 { word.add("+{delay}") }
  word
}

table symbol(walk: Direction?) -> Str {
  none         => "."
  some(:north) => "n"
  some(:east)  => "e"
  some(:south) => "s"
  some(:west)  => "w"
}

pub fn parse(text: Str) -> List<Frame> {
  var frames = List<Frame>()
  for line in source.lines(text) {
    count = match line.words {
      [_, _, _, _] => u64(1)
      [_, _, _, _, word] =>
        parse_count(word) else fail line.mistake("expected a count such as x20, not {word}")
      else => fail line.mistake("expected an input for each of the four players")
    }

    if count > u64(max_frames - frames.size) {
      fail line.mistake("a match can have at most {max_frames.with_commas()} frames")
    }

    frames.grow_by(Int(count), parse_frame(line))
  }

  frames
}

fn parse_count(word: Str) -> u64? {
  count = try (try word.strip_prefix("x")).to_u64()
  if count > 0 { count } else { none }
}

fn parse_frame(line: Line) -> Frame {
  require line.words.size >= player_count

  var frame = Frame {}
  for player, word in line.words[..player_count] {
    (buttons, lateness) = word.cut('+')
    frame.inputs[player] = parse_buttons(buttons)
      else fail line.mistake("expected an input such as . or n or e!+3, not {word}")

    if lateness is some(digits) {
      frame.delays[player] = parse_delay(digits)
        else fail line.mistake("the delay in {word} has to be from 0 to {max_delay}")
    }
  }

  frame
}

fn parse_buttons(buttons: Str) -> Input? {
  dash = buttons.ends_with("!")
  letter = buttons.trim_suffix("!")
  if letter == symbol(none) { return Input(dash: dash) }
  Input(walk: try Direction.all.first_where(way => symbol(way) == letter), dash)
}

fn parse_delay(digits: Str) -> u8? { u8.of(try digits.to_u64()) }
