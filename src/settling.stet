// Commits the groups that are free to go, and sends back those that have a conflict.
import ./engine { Change, Engine, is_waiting }
import ./groups
import ./names { TransactionName }
import ./workspace { Workspace }

pub proof fn a_new_store_is_settled() { claim groups.is_settled(Engine.new()) }

// Commits every group that can, and returns them. Only asking to commit makes a group ready, so
// this follows each such request, in the same turn.
pub fn settle(edit workspace: Workspace) -> List<Set<TransactionName>> {
  claim succeeds and groups.is_settled(workspace.state)

  var committed = List<Set<TransactionName>>()
  while groups.next_free(workspace.state) is some(group) {
    if settle_group(edit workspace, group) { committed.push(group) }
  }

  committed
}

// Returns true if the group commits.
fn settle_group(edit workspace: Workspace, group: Set<TransactionName>) -> Bool {
  proved require not group.is_empty() and groups.is_free(workspace.state, group)

  // It commits, unless it has two drafts of one headword, or a replacement that has to be read.
  claim succeeds
    and result
      == (engine.has_no_rivals(old workspace.state.open, group)
        and engine.has_read_replacements(old workspace.state.open, group))
  claim if succeeds and result {
    every member in group { not workspace.state.open.has(member) }
  }

  // Either way fewer transactions are waiting, so settling comes to an end.
  claim any member in group { not is_waiting(workspace.state, member) }
  claim every name: TransactionName {
    is_waiting(old workspace.state, name) or not is_waiting(workspace.state, name)
  }

  proof groups.free_group_may_commit(workspace.state, group)
  change: Change = if not workspace.state.rivals(group).is_empty() {
    :send_back_rivals(group)
  } else if not workspace.state.unread_replacements(group).is_empty() {
    :send_back_unread(group)
  } else {
    :commit(group)
  }

  workspace.apply(change)
  change is :commit(_)
}
