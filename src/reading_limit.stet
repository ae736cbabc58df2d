// The limit on the readings in one editor's open transactions. A move copies its transaction's
// readings, so without a limit a few thousand moves could fill the memory. The engine can't enforce
// it, since it also replays the moves of earlier builds, which had no limit.
import ./engine { Change, Engine, Refusal }
import ./names { Editor, Headword, TransactionName }

pub const max_readings_per_editor = 1_000_000

pub type ReadingLimit {
  max_readings: Size,

  // The totals of the editors who have been counted so far. Keeping them up to date saves going
  // through all of an editor's transactions for each move.
  totals: Map<Editor, Int> = Map(),
}

pub fn ReadingLimit.new(max_readings: Size) -> ReadingLimit { ReadingLimit { max_readings } }

// Refuses a move that would add to its editor's readings and leave them over the limit.
pub fn ReadingLimit.check_move(
  edit self,
  state: Engine,
  from: TransactionName,
  word: Headword,
  to: TransactionName,
) {
  if @allows_move(state, from, word, to) { return }
  state.check_movable(from, word, to)  // Its refusals come first.
  fail Refusal.too_many_readings(word)
}

fn ReadingLimit.allows_move(
  edit self,
  state: Engine,
  from: TransactionName,
  word: Headword,
  to: TransactionName,
) -> Bool {
  // A move adds at most the readings that it copies. If there are none, the editor's needn't be
  // counted, and if they'd all fit, they needn't be compared with the destination's.
  copied = reading_count(state, from)
  if copied == 0 { return true }
  room = @room(state, from.editor())
  copied <= room or readings_gained(state, from, word, to) <= room
}

// How many readings the editor's moves may add. It's 0 for one who is already over the limit, who
// may still make a move that adds none.
fn ReadingLimit.room(edit self, state: Engine, editor: Editor) -> Int {
  total = @totals.get_or_insert_by(editor, () => {
    state.transactions_of(editor).sum(name => reading_count(state, name))
  })

  max(@max_readings - total, 0)
}

// How many more readings there would be after the move. It's -1 if the destination would only lose
// its reading of the draft, and 0 if there's no draft to move.
fn readings_gained(
  state: Engine,
  from: TransactionName,
  word: Headword,
  to: TransactionName,
) -> Int {
  work = state.open.get(from) else return 0
  draft = work.drafts.get(word) else return 0
  destination = state.open.get(to) else return work.readings.size
  added = work.readings.count(
    (source, _) => not destination.readings.has(source) and state.is_carried(source, to)
  )
  if destination.readings.has(:draft(draft.id(from.editor(), word))) { added - 1 } else { added }
}

// Makes the change, and keeps the totals up to date.
pub fn ReadingLimit.apply_and_count(edit self, edit state: Engine, change: Change) {
  before = readings_at_stake(state, change)
  state.apply(change)
  match change {
    :act(name, _) => if edit @totals.get(name.editor()) is some(total) {
      total += readings_at_stake(state, change) - before
    }
    :commit(_) => @forget_totals()  // Anyone's readings may have changed.
    :send_back_rivals(_) | :send_back_unread(_) => {}
  }
}

// This has to follow any change that wasn't made by `apply_and_count`.
pub fn ReadingLimit.forget_totals(edit self) { @totals = Map() }

// An action changes the readings of at most one transaction. This counts that one's.
fn readings_at_stake(state: Engine, change: Change) -> Int {
  match change {
    :act(_, :move(_, to)) => reading_count(state, to)
    :act(name, _) => reading_count(state, name)
    :commit(_) | :send_back_rivals(_) | :send_back_unread(_) => 0
  }
}

fn reading_count(state: Engine, name: TransactionName) -> Int {
  state.open.get(name)?.readings.size else 0
}
