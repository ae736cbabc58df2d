// Plays a script's lines in memory, with a turn for each.
import /src/commit_blocks { CommitBlocks }
import /src/engine { Change }
import /src/line_queue { LineQueue }
import /src/turn { Turn }
import /src/workspace { Workspace }

// One run of the program. Its commit blocks last from line to line, until it's restarted.
pub data Run { workspace: Workspace = Workspace.new(), blocks: CommitBlocks = CommitBlocks.new() }

// The next line is played by a new run, on the same store.
pub fn Run.restart(edit self) { @blocks = CommitBlocks.new() }

// Plays the lines as if each reply was printed, and returns the last one's turn.
pub fn Run.play_saving_receipts(edit self, lines: Str) -> Turn {
  var played = Turn.new()
  for line in lines.lines() {
    played = @play_leaving_receipts(line)
    @save_receipts(played.receipts)
  }

  played
}

// Plays the line as if its reply had yet to be printed. Its turn first saves `late_receipts`.
pub fn Run.play_leaving_receipts(edit self, line: Str, late_receipts: [Change] = []) -> Turn {
  one_turn(edit @workspace, late_receipts, line, edit @blocks)
}

pub fn Run.save_receipts(edit self, receipts: [Change]) {
  expect one_turn(edit @workspace, receipts, "", edit @blocks).output == ""
}

// Saves the receipts of earlier turns, and plays the line if it isn't blank.
pub fn one_turn(
  edit workspace: Workspace,
  receipts: [Change],
  line: Str,
  edit blocks: CommitBlocks,
) -> Turn {
  var lines = LineQueue.new(), played = Turn.new()
  lines.add(line)
  expect lines.bad_line is none
  played.run(edit workspace, receipts, edit lines, edit blocks)
  played
}
