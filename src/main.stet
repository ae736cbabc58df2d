// pirwa STORE [SCRIPT]
import cli
import io
import system
import ./commit_blocks { CommitBlocks }
import ./engine { Change }
import ./frames
import ./line_queue { LineQueue }
import ./store { Store }
import ./turn { Turn }

// Runs a script of editors' requests against a dictionary.
data Options {
  store: cli.File,    // the dictionary's folder, which is made if it's missing
  script: cli.File?,  // read from standard input if there's none
}

Options is cli.Cli { store as "STORE", script as "SCRIPT" }

table Outcome | exit_code: u8 {
  done        | 0
  refused     | 1
  bad_script  | 2
  bad_store   | 3
  output_lost | 4
}

data Stopped { outcome: Outcome, message: Text }

fn stopped(outcome: Outcome, message: Str) -> Stopped { Stopped { outcome, message } }

// Waits for a line, and queues it along with those that have already arrived, so that they can
// share a sync. Returns false at the end of the script, or at a bad line.
fn read_more(edit reader: io.Reader, edit lines: LineQueue) -> Bool {
  loop {
    line = (reader.read_line() catch e { fail stopped(:bad_script, "{e}") }) else return false
    lines.add(line)
    if lines.bad_line is not none { return false }
    if not reader.buffered().has('\n') { return true }
  }
}

type Session {
  dictionary: Store,
  blocks: CommitBlocks = CommitBlocks.new(),
  outcome: Outcome = :done,
}

// Replies are printed after their turn, so they're already true on the disk, and a slow reader
// doesn't delay other runs.
fn Session.play(edit self, edit lines: LineQueue) {
  var printed = List<Change>()
  while not lines.is_empty() or not printed.is_empty() {
    var played = Turn.new()
    @dictionary.take_turn((edit workspace) => {
      played.run(edit workspace, printed, edit lines, edit @blocks)
    }) catch e {
      fail stopped(:bad_store, match e {
        io.Error(error) => "{error}"
        frames.Damaged(damage) => "the journal is damaged at byte {damage.offset}"
        store.LostWork(_) => "the journal was replaced by one that lacks work which this run saw"
      })
    }

    if played.has_refusal { @outcome = :refused }
    io.write_stdout(played.output) catch e { fail stopped(:output_lost, "replies were lost: {e}") }
    printed = played.receipts
  }

  if lines.bad_line is some(bad) {
    fail stopped(:bad_script, "line {bad.number}: {bad.mistake.message}")
  }
}

fn run(options: Options) -> Outcome {
  var reader = io.reader_or_stdin(options.script?.path()) catch e {
    fail stopped(:bad_script, "{e}")
  }

  dictionary = Store.open(options.store.path()) catch e { fail stopped(:bad_store, "{e}") }
  var lines = LineQueue.new(), session = Session { dictionary }
  loop {
    has_more = read_more(edit reader, edit lines) catch failure {
      session.play(edit lines)  // The lines before one that can't be read still run.
      fail failure
    }

    session.play(edit lines)
    if not has_more { return session.outcome }
  }
}

pub fn main() -> u8 {
  options = cli.read<Options>("pirwa") catch e { return cli.report(e) }
  outcome = run(options) catch failure {
    return io.report(failure.outcome.exit_code, "pirwa: {system.unquoted_line(failure.message)}")
  }

  outcome.exit_code
}
