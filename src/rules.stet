part of engine

// What one change may do to the open transactions. `apply` claims each of these of every change.

spec fn draft_of(state: Engine, author: Editor, word: Headword) -> Draft? {
  (try state.open.get(author)).drafts.get(word)
}

spec fn ends_transaction(change: Change, editor: Editor) -> Bool {
  change == :act(editor, :abort) or (change is :commit(group) and group.has(editor))
}

// A draft keeps its text and its revision until its author writes it. The new text then has a
// revision above all those given so far.
spec fn keeps_texts(before: Engine, after: Engine, change: Change) -> Bool {
  every author, work in after.open {
    every word, now in work.drafts {
      (draft_of(before, author, word) is some(was)
          and now.text == was.text
          and now.revision == was.revision)
        or (change == :act(author, :write(word, now.text)) and now.revision > before.last_revision)
    }
  }
}

// A draft stays, as the same draft, until its author withdraws it, aborts or commits.
spec fn keeps_drafts(before: Engine, after: Engine, change: Change) -> Bool {
  every author, work in before.open {
    every word, was in work.drafts {
      draft_of(after, author, word)?.first_revision == was.first_revision
        or change == :act(author, :withdraw(word))
        or ends_transaction(change, author)
    }
  }
}

// Only a draft's author can invite someone to it.
spec fn keeps_invitations(before: Engine, after: Engine, change: Change) -> Bool {
  every author, work in after.open {
    every word, draft in work.drafts {
      every reader in draft.invited {
        is_invited(before, reader, author, word) or change == :act(author, :share(word, reader))
      }
    }
  }
}

// An editor is only waiting to commit because they asked to.
spec fn keeps_requests(before: Engine, after: Engine, change: Change) -> Bool {
  every editor, work in after.open {
    not work.is_waiting
      or before.open.get(editor)?.is_waiting == true
      or change == :act(editor, :ask_to_commit)
  }
}

// The same transactions are open, with the same drafts, and nobody has started to wait.
spec fn has_same_work(before: Map<Editor, Transaction>, after: Map<Editor, Transaction>) -> Bool {
  every editor: Editor {
    match (before.get(editor), after.get(editor)) {
      (some(was), some(now)) =>
        identical(now.drafts, was.drafts) and (was.is_waiting or not now.is_waiting)
      (none, none) => true
      else => false
    }
  }
}
