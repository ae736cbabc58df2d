// Asking to commit, committing a group, and telling the readers of its drafts.
part of engine

fn Engine.ask_to_commit(edit self, name: TransactionName) {
  @check_reviewed(name)
  @open[name].is_waiting = true
}

fn Engine.resume(edit self, name: TransactionName) {
  if not @transaction(name).is_waiting { fail Refusal.not_waiting }
  @open[name].is_waiting = false
}

fn Engine.commit(edit self, group: Set<TransactionName>) {
  claim if fails { identical(self, old self) }
  claim if succeeds {
    every member in group {
      may_commit(old self, member, group) and has_committed(old self, self, member)
    }
  }

  // Nothing else stops a group, such as an outsider's draft.
  claim if (every member in group { may_commit(old self, member, group) })
      and has_no_rivals(old @open, group) {
    succeeds
  }

  // No other entry is changed or lost.
  claim every word: Headword {
    @entries.get(word) == (old @entries).get(word)
      or any member in group { has_drafted(old @open, member, word) }
  }

  claim keeps_rules(old self, self, :commit(group))
  claim @inboxes.has_all_of(old @inboxes)

  if not @is_ready(group) { fail Refusal.not_ready }
  closed = @open.filter((name, _) => group.has(name))
  finished = entries_from(closed) else fail Refusal.not_ready
  put_all(edit @entries, finished)

  // The whole group leaves first, so that none of it is sent back by the rest's entries.
  @open.retain((name, _) => not group.has(name))
  for member in group { @roster.remove(member) }
  members = Map.of_pairs(closed.map((name, work) => (name, work.summary())))
  @history.push(Commit { members })
  spec others = @open
  report_commit(edit @open, edit @inboxes, closed, proof_only(finished))
  proof readings_follow_more_entries(others, @open, finished, @entries)
  proof commit_keeps_readings_sound(@homes, old @open, others, @open, @entries, @last_revision)
  proof commit_keeps_waiters_current(
    @homes,
    old @open,
    closed,
    others,
    @open,
    old @entries,
    finished,
    @entries,
  )

  @forget_homes_of(closed)
}

// Whether all of these transactions have asked to commit, have seen the final version of all that
// they rely on, and depend on nobody else.
pub fn Engine.is_ready(self, group: Set<TransactionName>) -> Bool {
  claim result == every member in group { may_commit(self, member, group) }

  group.all(member => @is_member_ready(member, group))
}

fn Engine.is_member_ready(self, member: TransactionName, group: Set<TransactionName>) -> Bool {
  claim result == may_commit(self, member, group)

  work = @open.get(member) else return false
  work.is_waiting
    and work.readings.all((source, _) => source is not :draft(id) or group.has(@homes.holder(id)))
    and work.readings.all((source, _) => @is_reviewed(work, source))
    and work.drafts.all((word, _) => @is_reviewed(work, :entry(word)))
}

// Returns none if two of the transactions have drafted the same headword.
fn entries_from(closed: Transactions) -> Map<Headword, Entry>? {
  claim if result is some(finished) {
    every holder, work in closed {
      every word, draft in work.drafts {
        finished.get(word)
          == Entry { text: draft.text, revision: draft.revision, author: holder.editor() }
      }
    }
  }

  claim if result is some(finished) {
    every word, _ in finished {
      any _, work in closed { work.drafts.has(word) }
    }
  }

  claim if result is none {
    any one, work in closed {
      any word, _ in work.drafts {
        any other, theirs in closed { other != one and theirs.drafts.has(word) }
      }
    }
  }

  var finished = Map<Headword, Entry>()
  for holder, work in closed {
    invariant every done, _ in finished {
      any member, theirs in closed { theirs.drafts.has(done) and not _rest.has(member) }
    }

    for word, draft in work.drafts {
      if finished.has(word) { return none }
      finished[word] = Entry { text: draft.text, revision: draft.revision, author: holder.editor() }
    }
  }

  finished
}

fn put_all(edit entries: Map<Headword, Entry>, finished: Map<Headword, Entry>) {
  claim every word: Headword {
    entries.get(word)
      == if finished.has(word) { finished.get(word) } else { (old entries).get(word) }
  }

  for word, entry in finished { entries[word] = entry }
}

fn report_commit(
  edit open: Transactions,
  edit inboxes: Inboxes,
  closed: Transactions,
  finished: ProofOnly<Map<Headword, Entry>>,
) {
  proved require every holder, work in closed {
    every word, draft in work.drafts {
      is_entry(finished, draft.id(holder.editor(), word), draft.revision)
    }
  }

  claim inboxes.has_all_of(old inboxes)
  claim has_same_work(old open, open) and readings_follow(old open, open, finished)
  claim every holder, work in closed {
    every word, draft in work.drafts {
      has_announced(open, draft.id(holder.editor(), word), draft.revision)
    }
  }

  for holder, work in closed {
    // Announcing one draft doesn't undo the announcing of another.
    invariant readings_follow(old open, open, finished)
    invariant every member, theirs in closed {
      _rest.has(member) or every word, draft in theirs.drafts {
        has_announced(open, draft.id(member.editor(), word), draft.revision)
      }
    }

    inboxes.post(holder, :committed(closed.keys().filter(member => member != holder)))
    for word, draft in work.drafts {
      spec so_far = open
      announce(edit open, edit inboxes, draft.id(holder.editor(), word), draft.revision, finished)
      proof readings_follow_twice(old open, so_far, open, finished)
    }
  }
}

// Sends back whoever relies on the entry that this draft has replaced, unless they've seen it.
fn announce(
  edit open: Transactions,
  edit inboxes: Inboxes,
  id: DraftId,
  revision: Revision,
  finished: ProofOnly<Map<Headword, Entry>>,
) {
  proved require is_entry(finished, id, revision)
  claim inboxes.has_all_of(old inboxes)
  claim has_same_work(old open, open) and readings_follow(old open, open, finished)
  claim has_announced(open, id, revision)
  claim every other: DraftId {
    every its_revision: Revision {
      if is_entry(finished, other, its_revision) and has_announced(old open, other, its_revision) {
        has_announced(open, other, its_revision)
      }
    }
  }

  for reader, edit work in open {
    if follow(edit work, id, revision, finished) { inboxes.post(reader, :replaced(id.word)) }
  }
}

// Returns true if it sends the transaction back.
fn follow(
  edit work: Transaction,
  id: DraftId,
  revision: Revision,
  finished: ProofOnly<Map<Headword, Entry>>,
) -> Bool {
  proved require is_entry(finished, id, revision)
  claim has_followed(work, id, revision)
  claim every other: DraftId {
    every its_revision: Revision {
      if is_entry(finished, other, its_revision) and has_followed(old work, other, its_revision) {
        has_followed(work, other, its_revision)
      }
    }
  }

  entry = Source.entry(id.word)
  work.follow_commit(id, revision)
  if not work.relies_on(entry) or work.seen(entry) == revision { return false }
  work.is_waiting = false
  true
}

fn Engine.forget_homes_of(edit self, closed: Transactions) {
  claim identical(self, Engine { ..old self, homes: @homes })

  for name, work in closed {
    invariant identical(self, Engine { ..old self, homes: @homes })

    if name.has_label() { @forget_homes(name.editor(), work.drafts.keys()) }
  }
}
