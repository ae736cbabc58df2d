// Works out which transactions have to commit together, and which wait for which. It only proposes:
// the engine checks each group before committing it.
import graph
import ./engine { Engine, depends_on, is_listed, is_waiting }
import ./names { TransactionName }
import ./transaction { Transaction }

spec fn has_holders_of(
  state: Engine,
  group: Set<TransactionName>,
  reader: TransactionName,
) -> Bool {
  every holder: TransactionName { group.has(holder) or not depends_on(state, reader, holder) }
}

// Nobody in the group depends on anyone outside it. So it has all whom its members depend on,
// directly or indirectly.
pub spec fn is_closed(state: Engine, group: Set<TransactionName>) -> Bool {
  every member in group { has_holders_of(state, group, member) }
}

// Whether `reader` is `holder`, or depends on them directly or indirectly.
pub spec fn needs(state: Engine, reader: TransactionName, holder: TransactionName) -> Bool {
  opaque
  every group: Set<TransactionName> {
    if is_closed(state, group) and group.has(reader) { group.has(holder) }
  }
}

// Everyone in the group has asked to commit, and has nobody else to wait for.
pub spec fn is_free(state: Engine, group: Set<TransactionName>) -> Bool {
  is_closed(state, group) and every member in group { is_waiting(state, member) }
}

// Whoever is waiting depends, directly or indirectly, on someone who hasn't asked to commit.
pub spec fn is_settled(state: Engine) -> Bool {
  opaque
  every group: Set<TransactionName> { group.is_empty() or not is_free(state, group) }
}

// Nothing but a dependency stops a transaction that's waiting.
pub proof fn free_group_may_commit(state: Engine, group: Set<TransactionName>) {
  require is_free(state, group)
  claim every member in group { engine.may_commit(state, member, group) }
}

// Only a request to commit, or a commit, can free a group.
pub proof fn stays_settled(before: Engine, after: Engine, change: engine.Change) {
  require engine.keeps_waiters(before, after, change)
  claim if is_settled(before) and change is not :commit(_) | :act(_, :ask_to_commit) {
    is_settled(after)
  }

  if change is not :commit(_) | :act(_, :ask_to_commit) {
    prove every group: Set<TransactionName> {
      if is_free(after, group) { is_free(before, group) }
    } by {
      prove every member in group {
        every holder: TransactionName {
          if depends_on(before, member, holder) { group.has(holder) }
        }
      } by {
        engine.waiter_keeps_holders(before, after, change, member, holder)
      }
    }
  }
}

fn dependencies_of(state: Engine, name: TransactionName) -> List<TransactionName> {
  claim every holder: TransactionName { result.has(holder) == depends_on(state, name, holder) }

  state.dependencies(state.open[name])
}

proof fn needs_itself(state: Engine, name: TransactionName) { claim needs(state, name, name) }

proof fn needs_directly(state: Engine, reader: TransactionName, holder: TransactionName) {
  require depends_on(state, reader, holder)
  claim needs(state, reader, holder)
}

proof fn needs_through(
  state: Engine,
  reader: TransactionName,
  between: TransactionName,
  holder: TransactionName,
) {
  require needs(state, reader, between), needs(state, between, holder)
  claim needs(state, reader, holder)
}

// The transaction, and all that it depends on, directly or indirectly.
fn needed_by(state: Engine, name: TransactionName) -> Set<TransactionName> {
  claim result.has(name) and is_closed(state, result)
  claim every holder in result { needs(state, name, holder) }

  proof needs_itself(state, name)
  var needed = Set.of([name]), queue: List<TransactionName> = [name]
  while queue.pop() is some(reader) {
    invariant needed.has(name)
    invariant every member in queue { needed.has(member) }
    invariant every holder in needed { needs(state, name, holder) }
    invariant every member in needed { queue.has(member) or has_holders_of(state, needed, member) }

    holders = dependencies_of(state, reader)
    for at, holder in holders {
      invariant needed.has(name) and needed.has(reader)
      invariant every member in queue { needed.has(member) }
      invariant every member in needed { needs(state, name, member) }
      invariant every member in needed {
        member == reader or queue.has(member) or has_holders_of(state, needed, member)
      }

      invariant every done in holders[..at] { needed.has(done) }

      proof needs_directly(state, reader, holder)
      proof needs_through(state, name, reader, holder)
      if needed.add(holder) { queue.push(holder) }
    }
  }

  needed
}

// Those who are waiting, by each transaction that they depend on.
type Readers = Map<TransactionName, List<TransactionName>>

spec fn lists_readers(state: Engine, readers: Readers) -> Bool {
  every holder: TransactionName {
    every reader: TransactionName {
      is_listed(readers, holder, reader)
        == (is_waiting(state, reader) and depends_on(state, reader, holder))
    }
  }
}

fn waiting_readers(state: Engine) -> Readers {
  claim lists_readers(state, result)

  var readers: Readers = Map()
  for reader, work in state.open {
    invariant every holder: TransactionName {
      every done: TransactionName {
        is_listed(readers, holder, done)
          == (not _rest.has(done) and is_waiting(state, done) and depends_on(state, done, holder))
      }
    }

    if work.is_waiting { add_reader(edit readers, state, reader, work) }
  }

  readers
}

// A waiting transaction has nothing to review, so each draft that it has read is still there.
fn add_reader(edit readers: Readers, state: Engine, reader: TransactionName, work: Transaction) {
  proved require state.open.get(reader) is some(found)
    and identical(found, work)
    and work.is_waiting
  claim every holder: TransactionName {
    every other: TransactionName {
      is_listed(readers, holder, other)
        == (is_listed(old readers, holder, other)
          or (other == reader and depends_on(state, reader, holder)))
    }
  }

  for source, _ in work.readings {
    invariant every holder: TransactionName {
      every other: TransactionName {
        is_listed(readers, holder, other)
          == (is_listed(old readers, holder, other)
            or (other == reader and any done, _ in work.readings {
              not _rest.has(done) and done is :draft(id) and state.homes.holder(id) == holder
            }))
      }
    }

    :draft(id) = source else continue
    edit theirs = readers.get_or_insert(state.homes.holder(id), [])
    if theirs.last() != reader { theirs.push(reader) }
  }
}

// Whether `holder` is `first`, or was in `before` and isn't in `after`.
spec fn is_removed(
  before: Set<TransactionName>,
  after: Set<TransactionName>,
  first: TransactionName,
  holder: TransactionName,
) -> Bool {
  holder == first or (before.has(holder) and not after.has(holder))
}

// Takes `first` out of these waiting members, with all who depend on anyone who's taken out.
fn remove_dependents(
  edit members: Set<TransactionName>,
  first: TransactionName,
  readers: Readers,
  state: ProofOnly<Engine>,
) {
  proved require lists_readers(state, readers)
  proved require every name in members { is_waiting(state, name) }
  claim not members.has(first) and every name in members { (old members).has(name) }
  claim every name in old members { members.has(name) or needs(state, name, first) }
  claim every reader in members {
    every holder: TransactionName {
      not (depends_on(state, reader, holder) and is_removed(old members, members, first, holder))
    }
  }

  proof needs_itself(state, first)
  members.swap_remove(first)
  var queue: List<TransactionName> = [first]
  while queue.pop() is some(holder) {
    invariant not members.has(first) and every name in members { (old members).has(name) }
    invariant every name in queue { needs(state, name, first) }
    invariant every name in old members { members.has(name) or needs(state, name, first) }
    invariant every reader in members {
      every other: TransactionName {
        queue.has(other)
          or not (is_listed(readers, other, reader)
            and is_removed(old members, members, first, other))
      }
    }

    theirs = readers.get(holder) else continue
    for at, reader in theirs {
      invariant not members.has(first) and every name in members { (old members).has(name) }
      invariant every name in queue { needs(state, name, first) }
      invariant every name in old members { members.has(name) or needs(state, name, first) }
      invariant every name in members {
        every other: TransactionName {
          other == holder
            or queue.has(other)
            or not (is_listed(readers, other, name)
              and is_removed(old members, members, first, other))
        }
      }

      invariant every done in theirs[..at] { not members.has(done) }

      prove is_listed(readers, holder, reader)
      proof needs_directly(state, reader, holder)
      proof needs_through(state, reader, holder, first)
      if members.swap_remove(reader) { queue.push(reader) }
    }
  }
}

// Everyone who is waiting, and depends on nobody who isn't, directly or indirectly.
fn free_transactions(state: Engine, readers: Readers) -> Set<TransactionName> {
  proved require lists_readers(state, readers)
  claim is_free(state, result)
  claim if result.is_empty() { is_settled(state) }

  var free = Set<TransactionName>()
  for name, work in state.open {
    if work.is_waiting { free.add(name) }
  }

  prove every name: TransactionName { free.has(name) == is_waiting(state, name) }
  for holder, _ in readers {
    invariant every name in free { is_waiting(state, name) }
    invariant every group: Set<TransactionName> {
      if is_free(state, group) {
        every member in group { free.has(member) }
      }
    }

    invariant every reader in free {
      every other: TransactionName {
        free.has(other)
          or not is_listed(readers, other, reader)
          or (_rest.has(other) and not is_waiting(state, other))
      }
    }

    if not state.open[holder].is_waiting {
      remove_dependents(edit free, holder, readers, proof_only(state))
    }
  }

  free
}

// A circle of transactions that can go now, where one that's in none is a circle of one.
pub fn next_free(state: Engine) -> Set<TransactionName>? {
  claim if result is none { is_settled(state) }
  claim if result is some(group) { not group.is_empty() and is_free(state, group) }
  claim if result is some(group) {
    every one in group {
      every other in group { needs(state, one, other) }
    }
  }

  readers = waiting_readers(state)
  free = free_transactions(state, readers)
  first = try free.keys().min()
  var left = needed_by(state, first)
  prove every name in left { free.has(name) }

  // All who are left depend on whoever takes the last of them out. So do all whom that one needs.
  order = left.keys()
  for at, name in reverse order {
    invariant not left.is_empty() and is_free(state, left)
    invariant every member in left { order[..at].has(member) }

    if not left.has(name) { continue }
    spec before = left
    remove_dependents(edit left, name, readers, proof_only(state))
    if left.is_empty() {
      circle = needed_by(state, name)
      prove every member in circle { before.has(member) }
      prove every one in circle {
        every other in circle { needs(state, one, other) }
      } by {
        needs_through(state, one, name, other)
      }

      return circle
    }
  }

  none  // This isn't reached, since everyone has been taken out.
}

// Splits the transactions into circles of mutual dependency, for listing. Each circle comes after
// those that it depends on.
pub fn all(state: Engine) -> List<Set<TransactionName>> {
  members = state.open.keys()
  edges = members.flat_map(reader => dependencies_of(state, reader).map(holder => (reader, holder)))
  graph.strongly_connected_components(members.sorted(), edges).map(circle => Set.of(circle))
}

// Those that the transaction depends on, directly or indirectly, and that haven't asked to commit.
pub fn awaited(state: Engine, name: TransactionName) -> List<TransactionName> {
  claim every holder: TransactionName {
    result.has(holder) == (needs(state, name, holder) and not is_waiting(state, holder))
  }

  claim if is_settled(state) { not result.is_empty() }

  needed_by(state, name).keys().filter(holder => not state.open[holder].is_waiting)
}

// The transactions outside the group whose drafts it has read.
pub fn predecessors(state: Engine, group: Set<TransactionName>) -> List<TransactionName> {
  holders = Set.of(group.keys().flat_map(member => dependencies_of(state, member)))
  holders.difference(group).into_list()
}
