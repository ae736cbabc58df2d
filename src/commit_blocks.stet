// A refused move or withdrawal blocks its transaction's next commit in the same run, since the
// script may have counted on it to keep a draft out of that commit. Blocks aren't saved.
import ./engine { Engine, Refusal }
import ./names { TransactionName }
import ./script { Request }

pub type CommitBlocks { pub readonly blocked: Set<TransactionName> = Set() }

pub fn CommitBlocks.new() -> CommitBlocks { CommitBlocks {} }

pub fn CommitBlocks.note_refusal(edit self, name: TransactionName, request: Request) {
  if request is :move(_, _) | :withdraw(_) { @blocked.add(name) }
}

// Refuses a blocked commit, which lifts its block. A commit's other refusals come first, and leave
// the block in place.
pub fn CommitBlocks.check(edit self, state: Engine, name: TransactionName, request: Request) {
  if request is not :commit or not @blocked.has(name) { return }
  state.check_reviewed(name)
  @blocked.swap_remove(name)
  fail Refusal.commit_blocked
}
