// Counts the readings in each editor's open transactions.
import ./engine { Change, Engine }
import ./names { Editor }

// Saves going through all of an editor's transactions for each move. It has to follow every change
// to the engine, so use a new one after any that it has missed.
pub type Tally { counts: Map<Editor, Int> = Map() }

pub fn Tally.new() -> Tally { Tally {} }

pub fn Tally.count(edit self, state: Engine, editor: Editor) -> Int {
  @counts.get_or_insert_by(editor, () => {
    state.transactions_of(editor).sum(name => state.reading_count(name))
  })
}

// `before` is what `readings_at_stake` gave just before the change was made.
pub fn Tally.follow(edit self, state: Engine, change: Change, before: Int) {
  match change {
    :act(name, _) => if edit @counts.get(name.editor()) is some(count) {
      count += readings_at_stake(state, change) - before
    }
    :commit(_) => @counts = Map()  // Anyone's readings may have changed.
    :send_back_rivals(_) | :send_back_unread(_) => {}
  }
}

// An editor's action changes the readings of at most one transaction. This counts that one's.
pub fn readings_at_stake(state: Engine, change: Change) -> Int {
  match change {
    :act(_, :move(_, to)) => state.reading_count(to)
    :act(name, _) => state.reading_count(name)
    :commit(_) | :send_back_rivals(_) | :send_back_unread(_) => 0
  }
}
