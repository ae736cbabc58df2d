part of engine

// What the engine's helpers do, and the lemmas that get from there to its rules.

spec fn has_same_readings(before: Transactions, after: Transactions) -> Bool {
  every name, now in after {
    before.get(name) is some(was) and identical(now.readings, was.readings)
  }
}

spec fn readings_follow(
  before: Transactions,
  after: Transactions,
  entries: Map<Headword, Entry>,
) -> Bool {
  opaque
  every name, now in after {
    before.get(name) is some(was) and every source: Source {
      now.readings.get(source) == was.readings.get(source)
        or follows_commit(was, now, source, entries)
    }
  }
}

proof fn readings_follow_twice(
  first: Transactions,
  second: Transactions,
  third: Transactions,
  entries: Map<Headword, Entry>,
) {
  require readings_follow(first, second, entries), readings_follow(second, third, entries)
  claim readings_follow(first, third, entries)
}

// The same transactions are open, with the same drafts, and nobody has started to wait.
spec fn has_same_work(before: Transactions, after: Transactions) -> Bool {
  every name: TransactionName {
    match (before.get(name), after.get(name)) {
      (some(was), some(now)) =>
        identical(now.drafts, was.drafts) and (was.is_waiting or not now.is_waiting)
      (none, none) => true
      else => false
    }
  }
}

spec fn has_same_drafts(open: Transactions, before: Homes, after: Homes) -> Bool {
  every id: DraftId {
    identical(live_draft(open, after, id), live_draft(open, before, id))
  }
}

// Nobody who is waiting has read this draft.
spec fn has_sent_back(open: Transactions, id: DraftId) -> Bool {
  every _, work in open { not (work.is_waiting and work.readings.has(:draft(id))) }
}

spec fn has_told(open: Transactions, inboxes: Inboxes, id: DraftId, notice: Notice) -> Bool {
  every reader, work in open {
    not work.readings.has(:draft(id)) or inboxes.has(reader, notice)
  }
}

// This revision of the draft is the finished entry.
spec fn is_entry(entries: Map<Headword, Entry>, id: DraftId, revision: Revision) -> Bool {
  entries.get(id.word) is some(entry) and entry.revision == revision and entry.author == id.author
}

// The transaction has no reading of the committed revision as a draft. If it's waiting, and relies
// on the entry, it has seen that revision.
spec fn has_followed(work: Transaction, id: DraftId, revision: Revision) -> Bool {
  opaque
  work.readings.get(:draft(id)) != revision
    and (not work.is_waiting
      or (work.readings.get(:entry(id.word)) else no_revision) == revision
      or not (work.readings.has(:entry(id.word)) or work.drafts.has(id.word)))
}

spec fn has_announced(open: Transactions, id: DraftId, revision: Revision) -> Bool {
  every _, work in open { has_followed(work, id, revision) }
}

// `others` is what's left of `before` once a group has gone.
spec fn is_part_of(others: Transactions, before: Transactions) -> Bool {
  every name, work in others { before.get(name) is some(was) and identical(work, was) }
}

proof fn commit_keeps_readings_sound(
  homes: Homes,
  before: Transactions,
  others: Transactions,
  after: Transactions,
  entries: Map<Headword, Entry>,
  last_revision: Revision,
) {
  require are_readings_sound(before, homes, last_revision), is_part_of(others, before)
  require has_same_work(others, after), readings_follow(others, after, entries)
  claim are_readings_sound(after, homes, last_revision)
}

proof fn commit_keeps_waiters_current(
  homes: Homes,
  before: Transactions,
  closed: Transactions,
  others: Transactions,
  after: Transactions,
  old_entries: Map<Headword, Entry>,
  finished: Map<Headword, Entry>,
  entries: Map<Headword, Entry>,
) {
  require are_waiters_current(before, homes, old_entries), is_part_of(others, before)
  require every name, work in before {
    others.has(name) or (closed.get(name) is some(theirs) and identical(theirs, work))
  }

  require has_same_work(others, after), readings_follow(others, after, finished)
  require every holder, work in closed {
    every word, draft in work.drafts {
      is_entry(finished, draft.id(holder.editor(), word), draft.revision)
        and has_announced(after, draft.id(holder.editor(), word), draft.revision)
    }
  }

  require every word, entry in finished { has_drafted(closed, homes.of(entry.author, word), word) }
  require every word: Headword {
    entries.get(word) == if finished.has(word) { finished.get(word) } else { old_entries.get(word) }
  }

  claim are_waiters_current(after, homes, entries)

  prove every name, now in after {
    if now.is_waiting {
      has_seen_drafts(after, homes, now) and has_seen_entries(entries, now)
    }
  } by {
    spec was = others[name]
    prove has_seen_drafts(before, homes, was) and has_seen_entries(old_entries, was)
    prove every source: Source {
      now.readings.get(source) == was.readings.get(source)
        or follows_commit(was, now, source, finished)
    }

    // A draft that it still has a reading of wasn't committed.
    prove every id: DraftId {
      if now.readings.has(:draft(id)) {
        live_draft(after, homes, id)?.revision == now.readings[:draft(id)]
      }
    } by {
      spec seen = now.readings[:draft(id)]
      prove live_draft(before, homes, id)?.revision == seen
      if not others.has(homes.holder(id)) {
        spec draft = closed[homes.holder(id)].drafts[id.word]
        prove draft.id(id.author, id.word) == id and draft.revision == seen
        prove has_followed(now, id, seen)
      }
    }

    // An entry that it relies on either hasn't changed, or was announced to it.
    prove every word: Headword {
      if now.readings.has(:entry(word)) or now.drafts.has(word) {
        (entries.get(word)?.revision else no_revision)
          == (now.readings.get(:entry(word)) else no_revision)
      }
    } by {
      if finished.has(word) {
        spec holder = homes.of(finished[word].author, word)
        spec draft = closed[holder].drafts[word]
        prove has_followed(now, draft.id(holder.editor(), word), draft.revision)
      }
    }
  }
}

proof fn readings_follow_more_entries(
  before: Transactions,
  after: Transactions,
  finished: Map<Headword, Entry>,
  entries: Map<Headword, Entry>,
) {
  require readings_follow(before, after, finished)
  require every word, entry in finished { entries.get(word) == entry }
  claim readings_follow(before, after, entries)
}

// The transaction is in this key's list.
pub spec fn is_listed<K: Key>(
  lists: Map<K, List<TransactionName>>,
  key: K,
  name: TransactionName,
) -> Bool {
  lists.get(key) is some(names) and names.has(name)
}

proof fn nobody_must_read(open: Transactions, homes: Homes, group: Set<TransactionName>) {
  require are_drafts_at_home(open, homes)
  claim has_read_replacements(open, group) == every id: DraftId {
    every reader: TransactionName { not must_read(open, homes, group, reader, id) }
  }
}

proof fn sending_back_keeps_waiters_current(
  homes: Homes,
  before: Transactions,
  after: Transactions,
  entries: Map<Headword, Entry>,
) {
  require are_waiters_current(before, homes, entries)
  require has_same_work(before, after), has_same_readings(before, after)
  claim are_waiters_current(after, homes, entries)
}

proof fn abort_keeps_waiters_current(
  homes: Homes,
  before: Transactions,
  others: Transactions,
  after: Transactions,
  holder: TransactionName,
  entries: Map<Headword, Entry>,
) {
  require are_waiters_current(before, homes, entries),
    is_part_of(others, before),
    before.has(holder)
  require every name, _ in before { name == holder or others.has(name) }
  require has_same_work(others, after), has_same_readings(others, after)
  require every word, draft in before[holder].drafts {
    has_sent_back(after, draft.id(holder.editor(), word))
  }

  claim are_waiters_current(after, homes, entries)

  prove every id: DraftId {
    if live_draft(before, homes, id) is some(draft) {
      live_draft(after, homes, id)?.revision == draft.revision or has_sent_back(after, id)
    }
  } by {
    if homes.holder(id) == holder {
      // So it's one of the drafts whose readers were sent back.
      prove before[holder].drafts[id.word].id(holder.editor(), id.word) == id
    }
  }
}

// A waiting reader still depends on the same holder, unless the draft has gone to one that isn't
// waiting.
pub proof fn waiter_keeps_holders(
  before: Engine,
  after: Engine,
  change: Change,
  reader: TransactionName,
  holder: TransactionName,
) {
  require keeps_waiters(before, after, change), change is not :commit(_) | :act(_, :ask_to_commit)
  require is_waiting(after, reader), depends_on(before, reader, holder)
  claim any other: TransactionName {
    depends_on(after, reader, other) and (other == holder or not is_waiting(after, other))
  }

  prove every source, _ in before.open[reader].readings {
    if source is :draft(id) and is_in(before.open, before.homes, id, holder) {
      depends_on(after, reader, after.homes.holder(id))
        and (after.homes.holder(id) == holder or not is_waiting(after, after.homes.holder(id)))
    }
  }
}

proof fn move_keeps_dependencies(
  before: Engine,
  after: Engine,
  from: TransactionName,
  word: Headword,
  to: TransactionName,
) {
  require from != to, has_carried_readings(before, after, from, to)
  require every name, was in before.open {
    name == to or (after.open.get(name) is some(now) and identical(now.readings, was.readings))
  }

  require every id: DraftId {
    every holder: TransactionName {
      is_in(after.open, after.homes, id, holder)
        == if id.word == word and is_in(before.open, before.homes, id, from) {
          holder == to
        } else {
          is_in(before.open, before.homes, id, holder)
        }
    }
  }

  require before.open.has(from), after.open.has(to)
  claim keeps_dependencies(before, after, from, word, to)

  prove every source, _ in before.open[from].readings {
    if source is :draft(id) and live_draft(before.open, before.homes, id) is not none {
      before.homes.holder(id) != from
        and (before.homes.holder(id) == to
          or (reading_of(after, to, source) is not none
            and is_in(after.open, after.homes, id, before.homes.holder(id))
            and depends_on(after, to, before.homes.holder(id))))
    }
  }
}
