// Reads the input of `load`, which has a line for each observation: BAY STATE RETENTION [TIME].
import io
import streams
import system
import time
import ./event { Bay, Observation, Retention, State }

table Problem   | message: LogLine {
  cut_off       | "it has no line ending, so it may have been cut off"
  not_utf8      | "the line isn't UTF-8"
  wrong_shape   | "expected BAY STATE RETENTION [TIME]"
  bad_bay       | "the bay has a control character"
  bad_state     | "the state has to be filled or emptied"
  bad_retention | "the retention has to be longer than 0s, such as 90m or 30d"
  bad_time      | "the time has to look like 2027-01-06T08:00:00Z"
}

pub data BadLine { line_number: Size, message: LogLine }

pub type Batch {
  pub readonly observations: List<Observation> = [],
  observation_lines: List<Size> = [],
  line_count: Size = 0,
}

pub fn read_stdin() -> Batch {
  var input = Batch {}, lines = streams.LineReader.new(system.no_limit)
  loop {
    has_line = lines.next(() => io.read_stdin_chunk()) catch streams.LineTooLong(_) {
      panic("lines have no limit")
    }

    if not has_line { return input }
    input.add_line(lines.line_with_ending())
  }
}

// In files that were joined, a line can begin with the white space that ended one file, and then
// the next one's byte-order mark, any number of times over.
fn without_padding(line: [u8]) -> [u8] {
  var rest = line.trim_start()
  while rest.strip_prefix("\u{feff}") is some(after) { rest = after.trim_start() }
  rest
}

fn is_blank(line: [u8]) -> Bool { without_padding(line).is_empty() }

// The line comes with its ending, if it has one. A blank line is skipped.
fn Batch.add_line(edit self, line: [u8]) {
  claim if succeeds and not is_blank(line) {
    line.ends_with("\n") and @observations == old @observations + [parse_observation(line)]
  } else {
    @observations == old @observations
  }

  @line_count += 1
  if is_blank(line) { return }
  observation = {
    // What's left of a line that was cut off can look like a whole observation.
    if not line.ends_with("\n") { fail Problem.cut_off }
    parse_observation(line)
  } catch problem {
    fail BadLine { line_number: @line_count, message: problem.message }
  }

  @observations.push(observation)
  @observation_lines.push(@line_count)
}

pub fn Batch.line_number_of(self, index: Size) -> Size { @observation_lines[index] }

fn parse_observation(line: [u8]) -> Observation {
  text = without_padding(line).utf8() else fail Problem.not_utf8
  words = text.words().list()
  if words.size is not 3 | 4 { fail Problem.wrong_shape }
  bay = Bay.of(words[0]) else fail Problem.bad_bay
  state = State.from_name(words[1]) else fail Problem.bad_state
  duration = time.parse_duration(words[2]) else fail Problem.bad_retention
  retention = Retention.of(duration) else fail Problem.bad_retention
  if words.size == 3 { return Observation { bay, state, retention } }
  at = time.parse(words[3]) else fail Problem.bad_time
  Observation { bay, state, retention, at }
}
