// pirwa STORE [SCRIPT]
import cli
import io
import system
import ./commit_blocks { CommitBlocks }
import ./engine { Change }
import ./frames
import ./script { Line, Mistake }
import ./store { Store }
import ./turn { Turn }

// Runs a script of editors' requests against a dictionary.
data Options {
  store: cli.File,    // the dictionary's folder, which is made if it's missing
  script: cli.File?,  // read from standard input if there's none
}

Options is cli.Cli { store as "STORE", script as "SCRIPT" }

table Outcome | exit_code: u8 {
  done        | 0
  refused     | 1
  bad_script  | 2
  bad_store   | 3
  output_lost | 4
}

data Stopped { outcome: Outcome, message: Text }

fn stopped(outcome: Outcome, message: Str) -> Stopped { Stopped { outcome, message } }

fn stopped_at(line_number: Int, mistake: Mistake) -> Stopped {
  stopped(:bad_script, "line {line_number}: {mistake.message}")
}

type Input { reader: io.Reader, line_number: Int = 0, lines: Deque<Line> = Deque() }

// Waits for a line, and parses it along with those that have already arrived, so that they can
// share a sync. Returns false at the end of the script.
fn Input.read_more(edit self) -> Bool {
  loop {
    line = (@reader.read_line() catch e { fail stopped(:bad_script, "{e}") }) else return false
    @line_number += 1
    parsed = script.parse(line) catch mistake { fail stopped_at(@line_number, mistake) }
    if parsed is some(command) { @lines.push_back(Line { number: @line_number, command }) }
    if not @reader.buffered().has('\n') { return true }
  }
}

type Session {
  dictionary: Store,
  blocks: CommitBlocks = CommitBlocks.new(),
  outcome: Outcome = :done,
}

// Replies are printed after their turn, so they're already true on the disk, and a slow reader
// doesn't hold up other runs.
fn Session.play(edit self, edit lines: Deque<Line>) {
  var printed = List<Change>(), bad_line: Int? = none
  while not lines.is_empty() or not printed.is_empty() {
    var played = Turn.new()
    @dictionary.take_turn((edit workspace) => {
      played.run(edit workspace, printed, edit lines, edit @blocks)
    }) catch e {
      fail stopped(:bad_store, match e {
        io.Error(error) => "{error}"
        frames.Damaged(damage) => "the journal is damaged at byte {damage.offset}"
        store.LostWork(_) => "the journal was replaced by one that lacks work which this run saw"
      })
    }

    if played.has_refusal { @outcome = :refused }
    io.write_stdout(played.output) catch e { fail stopped(:output_lost, "replies were lost: {e}") }
    printed = played.receipts
    bad_line = bad_line else played.bad_line
  }

  if bad_line is some(number) { fail stopped_at(number, :bad_headword) }
}

fn run(options: Options) -> Outcome {
  reader = io.reader_or_stdin(options.script?.path()) catch e { fail stopped(:bad_script, "{e}") }
  dictionary = Store.open(options.store.path()) catch e { fail stopped(:bad_store, "{e}") }
  var input = Input { reader }, session = Session { dictionary }
  loop {
    has_more = input.read_more() catch failure {
      session.play(edit input.lines)  // The lines before a bad one still run.
      fail failure
    }

    session.play(edit input.lines)
    if not has_more { return session.outcome }
  }
}

pub fn main() -> u8 {
  options = cli.read<Options>("pirwa") catch e { return cli.report(e) }
  outcome = run(options) catch failure {
    return io.report(failure.outcome.exit_code, "pirwa: {system.unquoted_line(failure.message)}")
  }

  outcome.exit_code
}
