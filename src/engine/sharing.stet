// Giving invitations and taking them back, and what they let a transaction see.
part of engine

// The refusals that `share` and `unshare` have in common, in the order that they're given.
pub fn Engine.check_sharable(self, name: TransactionName, word: Headword, colleagues: [Editor]) {
  if colleagues.has(name.editor()) { fail Refusal.own_draft }
  @check_has_draft(name, word)
}

// A transaction may do this while waiting, as it doesn't change what's committed.
fn Engine.share(edit self, name: TransactionName, word: Headword, colleague: Editor) {
  claim keeps_rules(old self, self, :act(name, :share(word, colleague)))

  @check_sharable(name, word, [colleague])
  edit draft = @open[name].drafts[word]
  if draft.invited.add(colleague) {
    @inboxes.post(colleague.plain(), :invited(draft.id(name.editor(), word)))
  }
}

// This too is allowed while waiting. Those who have read the draft keep their readings, or they
// could commit before it, or miss a change to it.
fn Engine.unshare(edit self, name: TransactionName, word: Headword, colleagues: Set<Editor>) {
  claim succeeds == may_unshare(old self, name, word, colleagues)
  claim if fails { identical(self, old self) }
  claim identical(@entries, old @entries) and @last_revision == old @last_revision
  claim keeps_rules(old self, self, :act(name, :unshare(word, colleagues)))
  claim if succeeds { has_unshared(old self, self, name, word, colleagues) }

  named = colleagues.keys()
  @check_sharable(name, word, named)
  edit draft = @open[name].drafts[word]
  uninvited = named.filter(colleague => not draft.invited.has(colleague))
  if not uninvited.is_empty() { fail Refusal.not_invited(word, uninvited) }

  take_back(edit draft.invited, edit @inboxes, draft.id(name.editor(), word), colleagues)
}

fn take_back(
  edit invited: Set<Editor>,
  edit inboxes: Inboxes,
  id: DraftId,
  colleagues: Set<Editor>,
) {
  claim every editor: Editor {
    invited.has(editor) == ((old invited).has(editor) and not colleagues.has(editor))
  }

  claim every name: TransactionName {
    every notice: Notice {
      inboxes.has(name, notice)
        == ((old inboxes).has(name, notice)
          and not (notice == :invited(id)
            and any colleague in colleagues { name == colleague.plain() }))
    }
  }

  for colleague in colleagues {
    invariant every name: TransactionName {
      every notice: Notice {
        inboxes.has(name, notice)
          == ((old inboxes).has(name, notice)
            and not (notice == :invited(id)
              and any done in colleagues { not _rest.has(done) and name == done.plain() }))
      }
    }

    invited.swap_remove(colleague)
    inboxes.retract(colleague.plain(), :invited(id))
  }
}

// Someone who isn't invited can't tell whether there's a draft.
pub fn Engine.shared_draft(
  self,
  reader: TransactionName,
  author: Editor,
  word: Headword,
) -> DraftId {
  claim succeeds == may_read(self, reader, author, word)

  if @draft_by(author, word) is some(draft)
      and @homes.of(author, word) != reader
      and draft.is_open_to(reader.editor(), author) {
    return draft.id(author, word)
  }

  if reader.editor() == author { fail Refusal.own_draft }
  fail Refusal.not_shared(author, word)
}

// The draft is still there, and the reader isn't invited to it.
pub fn Engine.is_withheld(self, reader: TransactionName, id: DraftId) -> Bool {
  claim result == not may_see(@open, @homes, reader, id)

  @draft(id) is some(draft) and not draft.is_open_to(reader.editor(), id.author)
}

// The holder's drafts that the reader has to review, and may not see.
pub fn Engine.withheld_from(
  self,
  reader: TransactionName,
  holder: TransactionName,
) -> List<Headword> {
  claim every word: Headword { result.has(word) == needs_shared(self, reader, holder, word) }

  work = @open.get(reader) else return []
  work.readings.filter_map((source, seen) => {
    :draft(id) = source else return none
    is_stuck =
      @homes.holder(id) == holder and not @is_current(source, seen) and @is_withheld(reader, id)
    if is_stuck { id.word } else { none }
  })
}
