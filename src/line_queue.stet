// The lines of a script that have been read, and have yet to be carried out.
import ./script { Command, Mistake }

data Line { number: Int, command: Command }

pub data BadLine { number: Int, mistake: Mistake }

pub type LineQueue {
  lines: Deque<Line> = Deque(),
  last_number: Int = 0,
  pub readonly bad_line: BadLine? = none,  // The script stops here, after the lines in the queue.
}

pub fn LineQueue.new() -> LineQueue { LineQueue {} }

// Parses the script's next line.
pub fn LineQueue.add(edit self, line: [u8]) {
  require @bad_line is none

  @last_number += 1
  parsed = script.parse(line) catch mistake {
    @bad_line = BadLine { number: @last_number, mistake }
    return
  }

  if take parsed is some(command) { @lines.push_back(Line { number: @last_number, command }) }
}

pub fn LineQueue.is_empty(self) -> Bool { @lines.is_empty() }

pub fn LineQueue.first(self) -> read Command { @lines[0].command }

pub fn LineQueue.drop_first(edit self) { _ = @lines.pop_front() }

// Stops the script at the first line in the queue, for a mistake that parsing couldn't find.
pub fn LineQueue.reject_first(edit self, mistake: Mistake) {
  @bad_line = BadLine { number: @lines[0].number, mistake }
  @lines.clear()
}
