part of engine

// What one change may do to the open transactions. `apply` claims each of these of every change.

spec fn draft_of(state: Engine, author: Editor, word: Headword) -> Draft? {
  (try state.open.get(author)).drafts.get(word)
}

spec fn ends_transaction(change: Change, editor: Editor) -> Bool {
  change == :act(editor, :abort) or (change is :commit(group) and group.has(editor))
}

// A draft keeps its text and its revision until its author writes it. The new text then has a
// revision above all those given so far.
spec fn keeps_texts(before: Engine, after: Engine, change: Change) -> Bool {
  every author, work in after.open {
    every word, now in work.drafts {
      (draft_of(before, author, word) is some(was)
          and now.text == was.text
          and now.revision == was.revision)
        or (change == :act(author, :write(word, now.text)) and now.revision > before.last_revision)
    }
  }
}

// A draft stays, as the same draft, until its author withdraws it, aborts or commits.
spec fn keeps_drafts(before: Engine, after: Engine, change: Change) -> Bool {
  every author, work in before.open {
    every word, was in work.drafts {
      draft_of(after, author, word)?.first_revision == was.first_revision
        or change == :act(author, :withdraw(word))
        or ends_transaction(change, author)
    }
  }
}

// Only a draft's author can invite someone to it.
spec fn keeps_invitations(before: Engine, after: Engine, change: Change) -> Bool {
  every author, work in after.open {
    every word, draft in work.drafts {
      every reader in draft.invited {
        is_invited(before, reader, author, word) or change == :act(author, :share(word, reader))
      }
    }
  }
}

// An editor is only waiting to commit because they asked to.
spec fn keeps_requests(before: Engine, after: Engine, change: Change) -> Bool {
  every editor, work in after.open {
    not work.is_waiting
      or before.open.get(editor)?.is_waiting == true
      or change == :act(editor, :ask_to_commit)
  }
}

// A transaction begins with no readings, and keeps each as it is until it ends, but for the cases
// in `may_change_reading`.
spec fn keeps_readings(before: Engine, after: Engine, change: Change) -> Bool {
  every editor: Editor {
    match (before.open.get(editor), after.open.get(editor)) {
      (some(was), some(now)) => every source: Source {
        now.readings.get(source) == was.readings.get(source)
          or may_change_reading(before, after, change, editor, source)
      }
      (some(_), none) => ends_transaction(change, editor)
      (none, some(now)) => change == :act(editor, :begin) and now.readings.is_empty()
      (none, none) => true
    }
  }
}

spec fn may_change_reading(
  before: Engine,
  after: Engine,
  change: Change,
  editor: Editor,
  source: Source,
) -> Bool {
  was = before.open.get(editor) else return false
  now = after.open.get(editor) else return false
  match change {
    // The editor starts to rely on it, and has yet to see it.
    :act(actor, :consult(consulted)) => actor == editor
      and consulted == source
      and not was.readings.has(source)
      and now.readings.get(source) == no_revision

    // They have been shown this revision, or that the draft is gone.
    :act(actor, :confirm(shown, revision)) => actor == editor
      and shown == source
      and (now.readings.get(source) == revision
        or (not now.readings.has(source)
          and revision == no_revision
          and source is :draft(id)
          and draft_of(before, id.author, id.word)?.first_revision != id.first_revision))

    :commit(_) => follows_commit(was, now, source, after.entries)
    else => false
  }
}

// A reading of a draft becomes one of the finished entry, if that's the very revision that was
// seen. Otherwise a commit can only add an entry that has yet to be seen.
spec fn follows_commit(
  was: Transaction,
  now: Transaction,
  source: Source,
  entries: Map<Headword, Entry>,
) -> Bool {
  match source {
    :draft(id) => entries.get(id.word) is some(entry)
      and entry.author == id.author
      and was.readings.get(source) == entry.revision
      and not now.readings.has(source)
      and now.readings.get(:entry(id.word)) == entry.revision
    :entry(word) => (not was.readings.has(source) and now.readings.get(source) == no_revision)
      or (entries.get(word) is some(entry)
        and now.readings.get(source) == entry.revision
        and any read_source, seen in was.readings {
          read_source is :draft(id) and id.word == word and seen == entry.revision
        })
  }
}

spec fn has_same_readings(
  before: Map<Editor, Transaction>,
  after: Map<Editor, Transaction>,
) -> Bool {
  every editor, now in after {
    before.get(editor) is some(was) and identical(now.readings, was.readings)
  }
}

spec fn readings_follow(
  before: Map<Editor, Transaction>,
  after: Map<Editor, Transaction>,
  entries: Map<Headword, Entry>,
) -> Bool {
  opaque
  every editor, now in after {
    before.get(editor) is some(was) and every source: Source {
      now.readings.get(source) == was.readings.get(source)
        or follows_commit(was, now, source, entries)
    }
  }
}

proof fn readings_follow_twice(
  first: Map<Editor, Transaction>,
  second: Map<Editor, Transaction>,
  third: Map<Editor, Transaction>,
  entries: Map<Headword, Entry>,
) {
  require readings_follow(first, second, entries), readings_follow(second, third, entries)
  claim readings_follow(first, third, entries)
}

// The same transactions are open, with the same drafts, and nobody has started to wait.
spec fn has_same_work(before: Map<Editor, Transaction>, after: Map<Editor, Transaction>) -> Bool {
  every editor: Editor {
    match (before.get(editor), after.get(editor)) {
      (some(was), some(now)) =>
        identical(now.drafts, was.drafts) and (was.is_waiting or not now.is_waiting)
      (none, none) => true
      else => false
    }
  }
}
