// The engine as a turn sees it, with what this run has worked out about it.
import ./engine { Change, Engine }
import ./groups
import ./names { Headword, TransactionName }
import ./reading_limit { ReadingLimit, max_readings_per_editor }
import ./script { Command }
import ./spellings { Spellings }

pub type Workspace {
  pub readonly state: Engine,
  limit: ReadingLimit,
  spellings: Spellings = Spellings.new(),
  unsaved: List<Change> = [],
}

pub fn Workspace.new(
  take state: Engine = Engine.new(),
  max_readings: Size = max_readings_per_editor,
) -> Workspace {
  Workspace { state, limit: ReadingLimit.new(max_readings) }
}

// ## For a turn

// Returns what the command means in this store. Fails if one of its headwords is then empty.
pub fn Workspace.resolve(edit self, typed: Command) -> Command { @spellings.resolve(@state, typed) }

pub fn Workspace.check_reading_limit(
  edit self,
  from: TransactionName,
  word: Headword,
  to: TransactionName,
) {
  @limit.check_move(@state, from, word, to)
}

// Makes a new change, and queues it to be saved.
pub fn Workspace.apply(edit self, change: Change) {
  // Every new commit comes through here. The engine can't refuse one that breaks this rule, since
  // it also replays the commits of earlier builds, which didn't have it.
  proved require change is not :commit(group) or engine.has_read_replacements(@state.open, group)

  claim if fails { identical(self, old self) }
  claim if succeeds { identical(@unsaved, old @unsaved + [change]) }
  claim if groups.is_settled(old @state) and change is not :commit(_) | :act(_, :ask_to_commit) {
    groups.is_settled(@state)
  }

  @limit.apply_and_count(edit @state, change)
  proof groups.stays_settled(old @state, @state, change)
  @unsaved.push(change)
}

// ## For the store

pub fn Workspace.take_unsaved(edit self) -> List<Change> { replace(edit @unsaved, []) }

// Makes changes that are already saved. An earlier build may have made them, with any spellings.
pub fn Workspace.replay(edit self, changes: [Change]) {
  @spellings = Spellings.new()
  @limit.forget_totals()
  for change in changes { @state.apply(change) }
}
