// Works out who has to commit together, and who waits for whom. It only proposes: the engine checks
// each group before committing it.
import graph
import ./engine { Engine, depends_on, is_waiting }
import ./names { Editor }
import ./transaction { Transaction }

spec fn has_authors_of(state: Engine, group: Set<Editor>, reader: Editor) -> Bool {
  every author: Editor { group.has(author) or not depends_on(state, reader, author) }
}

// Nobody in the group depends on anyone outside it. So it holds all whom its members depend on,
// directly or indirectly.
pub spec fn is_closed(state: Engine, group: Set<Editor>) -> Bool {
  every member in group { has_authors_of(state, group, member) }
}

// Whether `reader` is `author`, or depends on them directly or indirectly.
pub spec fn needs(state: Engine, reader: Editor, author: Editor) -> Bool {
  opaque
  every group: Set<Editor> {
    if is_closed(state, group) and group.has(reader) { group.has(author) }
  }
}

// Everyone in the group has asked to commit, and has nobody else to wait for.
pub spec fn is_free(state: Engine, group: Set<Editor>) -> Bool {
  is_closed(state, group) and every member in group { is_waiting(state, member) }
}

// Whoever is waiting depends, directly or indirectly, on someone who hasn't asked to commit.
pub spec fn is_settled(state: Engine) -> Bool {
  opaque
  every group: Set<Editor> { group.is_empty() or not is_free(state, group) }
}

// Nothing but a dependency holds up an editor who is waiting.
pub proof fn free_group_may_commit(state: Engine, group: Set<Editor>) {
  require is_free(state, group)
  claim every member in group { engine.may_commit(state, member, group) }
}

// Only a request to commit, or a commit, can free a group.
pub proof fn stays_settled(before: Engine, after: Engine, change: engine.Change) {
  require engine.keeps_waiters(before, after, change)
  claim if is_settled(before) and change is not :commit(_) | :act(_, :ask_to_commit) {
    is_settled(after)
  }
}

fn dependencies_of(state: Engine, editor: Editor) -> List<Editor> {
  claim every author: Editor { result.has(author) == depends_on(state, editor, author) }

  state.dependencies(state.open[editor])
}

proof fn needs_itself(state: Engine, editor: Editor) { claim needs(state, editor, editor) }

proof fn needs_directly(state: Engine, reader: Editor, author: Editor) {
  require depends_on(state, reader, author)
  claim needs(state, reader, author)
}

proof fn needs_through(state: Engine, reader: Editor, between: Editor, author: Editor) {
  require needs(state, reader, between), needs(state, between, author)
  claim needs(state, reader, author)
}

// The editor, and all whom they depend on, directly or indirectly.
fn needed_by(state: Engine, editor: Editor) -> Set<Editor> {
  claim result.has(editor) and is_closed(state, result)
  claim every author in result { needs(state, editor, author) }

  proof needs_itself(state, editor)
  var needed = Set.of([editor]), queue: List<Editor> = [editor]
  while queue.pop() is some(reader) {
    invariant needed.has(editor)
    invariant every member in queue { needed.has(member) }
    invariant every author in needed { needs(state, editor, author) }
    invariant every member in needed { queue.has(member) or has_authors_of(state, needed, member) }

    authors = dependencies_of(state, reader)
    for at, author in authors {
      invariant needed.has(editor) and needed.has(reader)
      invariant every member in queue { needed.has(member) }
      invariant every member in needed { needs(state, editor, member) }
      invariant every member in needed {
        member == reader or queue.has(member) or has_authors_of(state, needed, member)
      }

      invariant every done in authors[..at] { needed.has(done) }

      proof needs_directly(state, reader, author)
      proof needs_through(state, editor, reader, author)
      if needed.add(author) { queue.push(author) }
    }
  }

  needed
}

// Those who are waiting, by each author whom they depend on.
type Readers = Map<Editor, List<Editor>>

spec fn is_listed(readers: Readers, reader: Editor, author: Editor) -> Bool {
  readers.get(author) is some(theirs) and theirs.has(reader)
}

spec fn lists_readers(state: Engine, readers: Readers) -> Bool {
  every author: Editor {
    every reader: Editor {
      is_listed(readers, reader, author)
        == (is_waiting(state, reader) and depends_on(state, reader, author))
    }
  }
}

fn waiting_readers(state: Engine) -> Readers {
  claim lists_readers(state, result)

  var readers: Readers = Map()
  for reader, work in state.open {
    invariant every author: Editor {
      every done: Editor {
        is_listed(readers, done, author)
          == (not _rest.has(done) and is_waiting(state, done) and depends_on(state, done, author))
      }
    }

    if work.is_waiting { add_reader(edit readers, state, reader, work) }
  }

  readers
}

// A waiting editor has nothing to review, so each draft that they've read is still there.
fn add_reader(edit readers: Readers, state: Engine, reader: Editor, work: Transaction) {
  proved require state.open.get(reader) is some(found)
    and identical(found, work)
    and work.is_waiting
  claim every author: Editor {
    every other: Editor {
      is_listed(readers, other, author)
        == (is_listed(old readers, other, author)
          or (other == reader and depends_on(state, reader, author)))
    }
  }

  for source, _ in work.readings {
    invariant every author: Editor {
      every other: Editor {
        is_listed(readers, other, author)
          == (is_listed(old readers, other, author)
            or (other == reader and any done, _ in work.readings {
              not _rest.has(done) and done is :draft(id) and id.author == author
            }))
      }
    }

    :draft(id) = source else continue
    edit theirs = readers.get_or_insert(id.author, [])
    if theirs.last() != reader { theirs.push(reader) }
  }
}

// Whether `author` is `first`, or was in `before` and isn't in `after`.
spec fn is_removed(before: Set<Editor>, after: Set<Editor>, first: Editor, author: Editor) -> Bool {
  author == first or (before.has(author) and not after.has(author))
}

// Takes `first` out of these waiting editors, with all who depend on anyone who's taken out.
fn remove_dependents(
  edit editors: Set<Editor>,
  first: Editor,
  readers: Readers,
  state: ProofOnly<Engine>,
) {
  proved require lists_readers(state, readers)
  proved require every editor in editors { is_waiting(state, editor) }
  claim not editors.has(first) and every editor in editors { (old editors).has(editor) }
  claim every editor in old editors { editors.has(editor) or needs(state, editor, first) }
  claim every reader in editors {
    every author: Editor {
      not (depends_on(state, reader, author) and is_removed(old editors, editors, first, author))
    }
  }

  proof needs_itself(state, first)
  editors.swap_remove(first)
  var queue: List<Editor> = [first]
  while queue.pop() is some(author) {
    invariant not editors.has(first) and every editor in editors { (old editors).has(editor) }
    invariant every editor in queue { needs(state, editor, first) }
    invariant every editor in old editors { editors.has(editor) or needs(state, editor, first) }
    invariant every reader in editors {
      every other: Editor {
        queue.has(other)
          or not (is_listed(readers, reader, other)
            and is_removed(old editors, editors, first, other))
      }
    }

    theirs = readers.get(author) else continue
    for at, reader in theirs {
      invariant not editors.has(first) and every editor in editors { (old editors).has(editor) }
      invariant every editor in queue { needs(state, editor, first) }
      invariant every editor in old editors { editors.has(editor) or needs(state, editor, first) }
      invariant every editor in editors {
        every other: Editor {
          other == author
            or queue.has(other)
            or not (is_listed(readers, editor, other)
              and is_removed(old editors, editors, first, other))
        }
      }

      invariant every done in theirs[..at] { not editors.has(done) }

      prove is_listed(readers, reader, author)
      proof needs_directly(state, reader, author)
      proof needs_through(state, reader, author, first)
      if editors.swap_remove(reader) { queue.push(reader) }
    }
  }
}

// Everyone who is waiting, and depends on nobody who isn't, directly or indirectly.
fn free_editors(state: Engine, readers: Readers) -> Set<Editor> {
  proved require lists_readers(state, readers)
  claim is_free(state, result)
  claim if result.is_empty() { is_settled(state) }

  var free = Set<Editor>()
  for editor, work in state.open {
    if work.is_waiting { free.add(editor) }
  }

  prove every editor: Editor { free.has(editor) == is_waiting(state, editor) }
  for author, _ in readers {
    invariant every editor in free { is_waiting(state, editor) }
    invariant every group: Set<Editor> {
      if is_free(state, group) {
        every member in group { free.has(member) }
      }
    }

    invariant every reader in free {
      every other: Editor {
        free.has(other)
          or not is_listed(readers, reader, other)
          or (_rest.has(other) and not is_waiting(state, other))
      }
    }

    if not state.open[author].is_waiting {
      remove_dependents(edit free, author, readers, proof_only(state))
    }
  }

  free
}

// A circle of editors who can go now, where someone who's in none is a circle of one.
pub fn next_free(state: Engine) -> Set<Editor>? {
  claim if result is none { is_settled(state) }
  claim if result is some(group) { not group.is_empty() and is_free(state, group) }
  claim if result is some(group) {
    every one in group {
      every other in group { needs(state, one, other) }
    }
  }

  readers = waiting_readers(state)
  free = free_editors(state, readers)
  first = try free.keys().min()
  var left = needed_by(state, first)
  prove every editor in left { free.has(editor) }

  // All who are left depend on whoever takes the last of them out. So do all whom that one needs.
  order = left.keys()
  for at, editor in reverse order {
    invariant not left.is_empty() and is_free(state, left)
    invariant every member in left { order[..at].has(member) }

    if not left.has(editor) { continue }
    spec before = left
    remove_dependents(edit left, editor, readers, proof_only(state))
    if left.is_empty() {
      circle = needed_by(state, editor)
      prove every member in circle { before.has(member) }
      prove every one in circle {
        every other in circle { needs(state, one, other) }
      } by {
        needs_through(state, one, editor, other)
      }

      return circle
    }
  }

  none  // This isn't reached, since everyone has been taken out.
}

// Splits the editors into circles of mutual dependency, for listing. Each circle comes after those
// that it depends on.
pub fn all(state: Engine) -> List<Set<Editor>> {
  editors = state.open.keys()
  edges = editors.flat_map(reader => dependencies_of(state, reader).map(author => (reader, author)))
  graph.strongly_connected_components(editors.sorted(), edges).map(circle => Set.of(circle))
}

// Those whom the editor depends on, directly or indirectly, and who haven't asked to commit.
pub fn awaited(state: Engine, editor: Editor) -> List<Editor> {
  claim every author: Editor {
    result.has(author) == (needs(state, editor, author) and not is_waiting(state, author))
  }

  claim if is_settled(state) { not result.is_empty() }

  needed_by(state, editor).keys().filter(author => not state.open[author].is_waiting)
}

// The editors outside the group whose drafts it has read.
pub fn predecessors(state: Engine, group: Set<Editor>) -> List<Editor> {
  authors = Set.of(group.keys().flat_map(member => dependencies_of(state, member)))
  authors.difference(group).into_list()
}
