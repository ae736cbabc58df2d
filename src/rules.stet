part of engine

// The rules that the engine's claims state, in terms of the stored data alone. A reader, a member
// and a holder are transactions. A draft's holder is the one that it's in.

// ## Reading and committing

// Another transaction has the author's draft, and the reader's editor wrote it or is invited to it.
spec fn may_read(state: Engine, reader: TransactionName, author: Editor, word: Headword) -> Bool {
  any holder, work in state.open {
    holder != reader
      and holder.editor() == author
      and work.drafts.get(word) is some(draft)
      and (reader.editor() == author or draft.invited.has(reader.editor()))
  }
}

// The member has asked to commit. Each draft that it relies on is still there, at the revision that
// it saw, and commits with it. Each finished entry that it has read or would replace is at the
// revision that it saw.
pub spec fn may_commit(
  state: Engine,
  member: TransactionName,
  group: Set<TransactionName>,
) -> Bool {
  work = state.open.get(member) else return false
  work.is_waiting
    and (every source, seen in work.readings {
      match source {
        :entry(word) => (state.entries.get(word)?.revision else no_revision) == seen
        :draft(id) => group.has(state.homes.holder(id))
          and live_draft(state.open, state.homes, id)?.revision == seen
      }
    })
    and every word, _ in work.drafts {
      if state.entries.get(word) is some(entry) {
        (work.readings.get(:entry(word)) else no_revision) == entry.revision
      }
    }
}

// Whoever in the group has read an entry, or read that there's none, has also read the final
// revision of each draft with which another member would replace it.
pub spec fn has_read_replacements(open: Transactions, group: Set<TransactionName>) -> Bool {
  every reader, work in open {
    every holder, theirs in open {
      every word, draft in theirs.drafts {
        if group.has(reader)
            and group.has(holder)
            and reader != holder
            and work.readings.has(:entry(word)) {
          work.readings.get(:draft(draft.id(holder.editor(), word))) == draft.revision
        }
      }
    }
  }
}

// No two members have drafted the same headword.
pub spec fn has_no_rivals(open: Transactions, group: Set<TransactionName>) -> Bool {
  every one, work in open {
    every word, _ in work.drafts {
      every other in group {
        not group.has(one) or other == one or not has_drafted(open, other, word)
      }
    }
  }
}

// The member is over, and each of its drafts is now the finished entry.
spec fn has_committed(before: Engine, after: Engine, member: TransactionName) -> Bool {
  work = before.open.get(member) else return false
  not after.open.has(member) and every word, draft in work.drafts {
    after.entries.get(word) is some(entry)
      and entry.text == draft.text
      and entry.revision == draft.revision
  }
}

// ## What's true of every state

spec fn are_drafts_at_home(open: Transactions, homes: Homes) -> Bool {
  every name, work in open {
    every word, _ in work.drafts { homes.of(name.editor(), word) == name }
  }
}

// Returns none if the draft is gone.
spec fn live_draft(open: Transactions, homes: Homes, id: DraftId) -> Draft? {
  holder = homes.holder(id)
  draft = try (try open.get(holder)).drafts.get(id.word)
  if draft.id(holder.editor(), id.word) == id { draft } else { none }
}

spec fn has_drafted(open: Transactions, name: TransactionName, word: Headword) -> Bool {
  open.get(name) is some(work) and work.drafts.has(word)
}

spec fn is_in(open: Transactions, homes: Homes, id: DraftId, holder: TransactionName) -> Bool {
  homes.holder(id) == holder and live_draft(open, homes, id) is not none
}

// The reader has read one of the holder's drafts, which is still there.
pub spec fn depends_on(state: Engine, reader: TransactionName, holder: TransactionName) -> Bool {
  opaque
  state.open.get(reader) is some(work) and any source, _ in work.readings {
    source is :draft(id) and is_in(state.open, state.homes, id, holder)
  }
}

pub spec fn is_waiting(state: Engine, name: TransactionName) -> Bool {
  state.open.get(name) is some(work) and work.is_waiting
}

// The reader's editor wrote the draft or is invited to it, or it's gone and there's nothing to see.
pub spec fn may_see(
  open: Transactions,
  homes: Homes,
  reader: TransactionName,
  id: DraftId,
) -> Bool {
  live_draft(open, homes, id) is not some(draft)
    or reader.editor() == id.author
    or draft.invited.has(reader.editor())
}

spec fn are_readings_sound(open: Transactions, homes: Homes, last_revision: Revision) -> Bool {
  every reader, work in open {
    every source, _ in work.readings {
      source is not :draft(id)
        or (id.first_revision <= last_revision and not is_in(open, homes, id, reader))
    }
  }
}

spec fn are_waiters_current(
  open: Transactions,
  homes: Homes,
  entries: Map<Headword, Entry>,
) -> Bool {
  every _, work in open {
    not work.is_waiting or (has_seen_drafts(open, homes, work) and has_seen_entries(entries, work))
  }
}

// The transaction has seen each draft that it has read as it now is.
spec fn has_seen_drafts(open: Transactions, homes: Homes, work: Transaction) -> Bool {
  every source, seen in work.readings {
    source is not :draft(id) or live_draft(open, homes, id)?.revision == seen
  }
}

// The same, of each finished entry that it has read or would replace.
spec fn has_seen_entries(entries: Map<Headword, Entry>, work: Transaction) -> Bool {
  (every source, seen in work.readings {
    source is not :entry(word) or (entries.get(word)?.revision else no_revision) == seen
  })
    and every word, _ in work.drafts {
      (entries.get(word)?.revision else no_revision)
        == (work.readings.get(:entry(word)) else no_revision)
    }
}

// ## Why a circle can't commit

spec fn is_rival(state: Engine, group: Set<TransactionName>, name: TransactionName) -> Bool {
  group.has(name) and state.open.get(name) is some(work) and any word, _ in work.drafts {
    any other in group { other != name and has_drafted(state.open, other, word) }
  }
}

// The reader has read the entry that another's draft would replace, or read that there's none,
// and hasn't read that draft as it now is.
spec fn has_missed(open: Transactions, homes: Homes, reader: TransactionName, id: DraftId) -> Bool {
  reader != homes.holder(id)
    and open.get(reader) is some(work)
    and work.readings.has(:entry(id.word))
    and live_draft(open, homes, id) is some(draft)
    and work.readings.get(:draft(id)) != draft.revision
}

spec fn must_read(
  open: Transactions,
  homes: Homes,
  group: Set<TransactionName>,
  reader: TransactionName,
  id: DraftId,
) -> Bool {
  group.has(reader) and group.has(homes.holder(id)) and has_missed(open, homes, reader, id)
}

// The transaction must read a draft, or holds one that has yet to be shared with such a reader.
spec fn must_read_or_share(
  open: Transactions,
  homes: Homes,
  group: Set<TransactionName>,
  name: TransactionName,
) -> Bool {
  any id: DraftId {
    any reader: TransactionName {
      must_read(open, homes, group, reader, id)
        and (name == reader or (name == homes.holder(id) and not may_see(open, homes, reader, id)))
    }
  }
}

// The reader has been sent back, with a notice of the draft. If its editor isn't invited, so has
// the draft's holder, with a notice that names that editor.
spec fn has_asked_to_read(
  open: Transactions,
  homes: Homes,
  inboxes: Inboxes,
  reader: TransactionName,
  id: DraftId,
) -> Bool {
  is_sent_back(open, inboxes, reader, :must_read(id, may_see(open, homes, reader, id)))
    and (may_see(open, homes, reader, id) or any readers: List<Editor> {
      readers.has(reader.editor())
        and is_sent_back(open, inboxes, homes.holder(id), :must_share(id.word, readers))
    })
}

spec fn is_sent_back(
  open: Transactions,
  inboxes: Inboxes,
  name: TransactionName,
  notice: Notice,
) -> Bool {
  open.get(name) is some(work) and not work.is_waiting and inboxes.has(name, notice)
}

// ## What one change may do

// What `apply` claims of every change.
spec fn keeps_rules(before: Engine, after: Engine, change: Change) -> Bool {
  keeps_texts(before, after, change)
    and keeps_drafts(before, after, change)
    and keeps_invitations(before, after, change)
    and keeps_readings(before, after, change)
    and tells_readers(before, after, change)
    and keeps_notices(before, after, change)
    and keeps_requests(before, after, change)
    and keeps_waiters(before, after, change)
}

spec fn draft_of(state: Engine, holder: TransactionName, word: Headword) -> Draft? {
  (try state.open.get(holder)).drafts.get(word)
}

// The draft that the change has moved to this transaction, as it was before.
spec fn moved_in(
  before: Engine,
  change: Change,
  holder: TransactionName,
  word: Headword,
) -> Draft? {
  :act(from, :move(moved, to)) = change else return none
  if moved == word and to == holder { draft_of(before, from, word) } else { none }
}

spec fn earlier_draft(
  before: Engine,
  change: Change,
  holder: TransactionName,
  word: Headword,
) -> Draft? {
  draft_of(before, holder, word) else moved_in(before, change, holder, word)
}

spec fn ends_transaction(change: Change, name: TransactionName) -> Bool {
  change == :act(name, :abort) or (change is :commit(group) and group.has(name))
}

// A draft keeps its text and its revision until its author writes it. The new text then has a
// revision above all those given so far.
spec fn keeps_texts(before: Engine, after: Engine, change: Change) -> Bool {
  every holder, work in after.open {
    every word, now in work.drafts {
      (earlier_draft(before, change, holder, word) is some(was)
          and now.text == was.text
          and now.revision == was.revision)
        or (change == :act(holder, :write(word, now.text)) and now.revision > before.last_revision)
    }
  }
}

// A draft stays, as the same draft, until its author withdraws it, aborts or commits. It changes
// transactions only by their move.
spec fn keeps_drafts(before: Engine, after: Engine, change: Change) -> Bool {
  every holder, work in before.open {
    every word, was in work.drafts {
      draft_of(after, holder, word)?.first_revision == was.first_revision
        or change == :act(holder, :withdraw(word))
        or (change is :act(from, :move(moved, to))
          and from == holder
          and moved == word
          and draft_of(after, to, word)?.first_revision == was.first_revision)
        or ends_transaction(change, holder)
    }
  }
}

spec fn takes_back(
  change: Change,
  holder: TransactionName,
  word: Headword,
  reader: Editor,
) -> Bool {
  change is :act(actor, :unshare(named, colleagues))
    and actor == holder
    and named == word
    and colleagues.has(reader)
}

// Only a draft's author can invite someone to it. While it's there, an invitation only goes if they
// take back that very one.
spec fn keeps_invitations(before: Engine, after: Engine, change: Change) -> Bool {
  every holder, work in after.open {
    every word, draft in work.drafts {
      every reader: Editor {
        if earlier_draft(before, change, holder, word)?.invited.has(reader) == true {
          draft.invited.has(reader) or takes_back(change, holder, word, reader)
        } else {
          not draft.invited.has(reader) or change == :act(holder, :share(word, reader))
        }
      }
    }
  }
}

// When a draft is changed or withdrawn, each of its readers has a notice that says so.
spec fn tells_readers(before: Engine, after: Engine, change: Change) -> Bool {
  change is :commit(_) or every reader, work in after.open {
    every source, _ in work.readings {
      if source is :draft(id) and live_draft(before.open, before.homes, id) is some(was) {
        match live_draft(after.open, after.homes, id) {
          some(now) => now.revision == was.revision or after.inboxes.has(reader, :changed(id))
          none => after.inboxes.has(reader, :withdrawn(id))
        }
      }
    }
  }
}

// The notice in this inbox is of an invitation that the change takes back.
spec fn is_retracted(
  before: Engine,
  change: Change,
  name: TransactionName,
  notice: Notice,
) -> Bool {
  change is :act(holder, :unshare(word, colleagues))
    and draft_of(before, holder, word) is some(draft)
    and notice == :invited(draft.id(holder.editor(), word))
    and any colleague in colleagues { name == colleague.plain() }
}

// A notice is kept until its own transaction has heard it, or its invitation is taken back.
spec fn keeps_notices(before: Engine, after: Engine, change: Change) -> Bool {
  every name: TransactionName {
    every notice: Notice {
      after.inboxes.has(name, notice)
        or not before.inboxes.has(name, notice)
        or (change is :act(actor, :hear(_)) and actor == name)
        or is_retracted(before, change, name, notice)
    }
  }
}

// A transaction is only waiting to commit because it asked to.
spec fn keeps_requests(before: Engine, after: Engine, change: Change) -> Bool {
  every name, work in after.open {
    not work.is_waiting
      or before.open.get(name)?.is_waiting == true
      or change == :act(name, :ask_to_commit)
  }
}

// While a transaction goes on waiting, it gets no draft, and only a commit changes its readings.
pub spec fn keeps_waiters(before: Engine, after: Engine, change: Change) -> Bool {
  change is :commit(_) | :act(_, :ask_to_commit) or every name, now in after.open {
    not now.is_waiting
      or (before.open.get(name) is some(was)
        and was.is_waiting
        and identical(now.readings, was.readings)
        and every word, _ in now.drafts { was.drafts.has(word) })
  }
}

// A transaction begins with no readings, and keeps each as it is until it ends, but for the cases
// in `may_change_reading`. What a move's destination gets is in `has_carried_readings`.
spec fn keeps_readings(before: Engine, after: Engine, change: Change) -> Bool {
  every name: TransactionName {
    match (before.open.get(name), after.open.get(name)) {
      (some(was), some(now)) => every source: Source {
        now.readings.get(source) == was.readings.get(source)
          or may_change_reading(before, after, change, name, source)
      }
      (some(_), none) => ends_transaction(change, name)
      (none, some(now)) => (change is :act(_, :move(_, to)) and to == name)
        or (change is :act(actor, :begin | :begin_labeled)
          and actor == name
          and now.readings.is_empty())
      (none, none) => true
    }
  }
}

spec fn may_change_reading(
  before: Engine,
  after: Engine,
  change: Change,
  name: TransactionName,
  source: Source,
) -> Bool {
  was = before.open.get(name) else return false
  now = after.open.get(name) else return false
  match change {
    // The transaction starts to rely on it, and has yet to see it.
    :act(actor, :consult(consulted)) => actor == name
      and consulted == source
      and not was.readings.has(source)
      and now.readings.get(source) == no_revision

    // It has been shown this revision, or that the draft is gone.
    :act(actor, :confirm(shown, revision)) => actor == name
      and shown == source
      and (now.readings.get(source) == revision
        or (not now.readings.has(source)
          and revision == no_revision
          and source is :draft(id)
          and live_draft(before.open, before.homes, id) is none))

    :act(_, :move(_, to)) => to == name
    :commit(_) => follows_commit(was, now, source, after.entries)
    else => false
  }
}

// A reading of a draft becomes one of the finished entry, if that's the very revision that was
// seen. Otherwise a commit can only add an entry that has yet to be seen.
spec fn follows_commit(
  was: Transaction,
  now: Transaction,
  source: Source,
  entries: Map<Headword, Entry>,
) -> Bool {
  match source {
    :draft(id) => entries.get(id.word) is some(entry)
      and entry.author == id.author
      and was.readings.get(source) == entry.revision
      and not now.readings.has(source)
      and now.readings.get(:entry(id.word)) == entry.revision
    :entry(word) => entries.get(word) is some(entry)
      and ((not was.readings.has(source) and now.readings.get(source) == no_revision)
        or (now.readings.get(source) == entry.revision and any read_source, seen in was.readings {
          read_source is :draft(id) and id.word == word and seen == entry.revision
        }))
  }
}

// ## Taking back invitations

spec fn may_unshare(
  state: Engine,
  holder: TransactionName,
  word: Headword,
  colleagues: Set<Editor>,
) -> Bool {
  draft_of(state, holder, word) is some(draft) and every colleague in colleagues {
    colleague != holder.editor() and draft.invited.has(colleague)
  }
}

// None of the colleagues' transactions may see the draft. The notices of those invitations are
// gone, and nobody is told anything or sent back.
spec fn has_unshared(
  before: Engine,
  after: Engine,
  holder: TransactionName,
  word: Headword,
  colleagues: Set<Editor>,
) -> Bool {
  draft = draft_of(before, holder, word) else return false
  (every reader: TransactionName {
    if colleagues.has(reader.editor()) {
      not may_see(after.open, after.homes, reader, draft.id(holder.editor(), word))
    }
  })
    and (every name: TransactionName {
      every notice: Notice {
        after.inboxes.has(name, notice)
          == (before.inboxes.has(name, notice)
            and not is_retracted(before, :act(holder, :unshare(word, colleagues)), name, notice))
      }
    })
    and every name: TransactionName { is_waiting(after, name) == is_waiting(before, name) }
}

// The reader relies on the holder's draft, hasn't seen it as it now is, and isn't invited to it.
spec fn needs_shared(
  state: Engine,
  reader: TransactionName,
  holder: TransactionName,
  word: Headword,
) -> Bool {
  draft_of(state, holder, word) is some(draft)
    and reading_of(state, reader, :draft(draft.id(holder.editor(), word))) is some(seen)
    and seen != draft.revision
    and reader.editor() != holder.editor()
    and not draft.invited.has(reader.editor())
}

// ## Moves

spec fn may_move(
  state: Engine,
  from: TransactionName,
  word: Headword,
  to: TransactionName,
) -> Bool {
  has_drafted(state.open, from, word)
    and to != from
    and to.editor() == from.editor()
    and is_up_to_date(state, from)
    and is_up_to_date(state, to)
}

// If the transaction is open, it isn't waiting and has nothing to review.
spec fn is_up_to_date(state: Engine, name: TransactionName) -> Bool {
  work = state.open.get(name) else return true
  not work.is_waiting
    and has_seen_drafts(state.open, state.homes, work)
    and has_seen_entries(state.entries, work)
}

spec fn reading_of(state: Engine, reader: TransactionName, source: Source) -> Revision? {
  (try state.open.get(reader)).readings.get(source)
}

// The draft is in its new transaction and not its old one, and is just as it was. Nobody is told or
// sent back.
spec fn has_moved(
  before: Engine,
  after: Engine,
  from: TransactionName,
  word: Headword,
  to: TransactionName,
) -> Bool {
  identical(draft_of(after, to, word), draft_of(before, from, word))
    and after.open.has(from)
    and not has_drafted(after.open, from, word)
    and identical(after.inboxes, before.inboxes)
    and every name: TransactionName { is_waiting(after, name) == is_waiting(before, name) }
}

// The destination has its own readings and the other's, except of drafts that are now its own.
spec fn has_carried_readings(
  before: Engine,
  after: Engine,
  from: TransactionName,
  to: TransactionName,
) -> Bool {
  every source: Source {
    reading_of(after, to, source)
      == if source is :draft(id) and is_in(after.open, after.homes, id, to) {
        none
      } else {
        reading_of(before, from, source) else reading_of(before, to, source)
      }
  }
}

// Whoever had read the draft now depends on its new transaction. That one depends on all the others
// that the old one did, and neither has come to depend on the other.
spec fn keeps_dependencies(
  before: Engine,
  after: Engine,
  from: TransactionName,
  word: Headword,
  to: TransactionName,
) -> Bool {
  (every reader, work in before.open {
    every source, _ in work.readings {
      if source is :draft(id) and id.word == word and is_in(before.open, before.homes, id, from) {
        reader == to or depends_on(after, reader, to)
      }
    }
  })
    and (every holder: TransactionName {
      if depends_on(before, from, holder) { holder == to or depends_on(after, to, holder) }
    })
    and (depends_on(before, to, from) or not depends_on(after, to, from))
    and (depends_on(before, from, to) or not depends_on(after, from, to))
}
