// Beginning and aborting a transaction, and writing and withdrawing its drafts.
part of engine

fn Engine.begin(edit self, name: TransactionName) {
  if @open.has(name) { fail Refusal.already_open }
  @open[name] = Transaction {}
  @roster.add(name)
}

fn Engine.write(edit self, name: TransactionName, word: Headword, text: Str) {
  // A different text gets a revision that no draft has had, so every reading of it is out of date.
  claim if succeeds { @open[name].drafts[word].text == text }
  claim if succeeds and (old @open)[name].drafts.get(word)?.text != text {
    @open[name].drafts[word].revision == @last_revision > old @last_revision
  }

  claim keeps_rules(old self, self, :act(name, :write(word, text)))

  @check_editable(name)
  @check_not_elsewhere(name, word)
  if @open[name].drafts.get(word)?.text == text { return }
  @last_revision += 1
  revision = @last_revision
  if edit @open[name].drafts.get(word) is some(draft) {
    draft.text = text
    draft.revision = revision
    id = draft.id(name.editor(), word)
    send_back_readers(edit @open, edit @inboxes, id, :changed(id))
  } else {
    @open[name].drafts[word] = Draft { text, revision, first_revision: revision }
    @homes.set(name.editor(), word, name)
  }
}

fn Engine.withdraw(edit self, name: TransactionName, word: Headword) {
  claim if fails { identical(self, old self) }
  claim identical(@entries, old @entries) and @last_revision == old @last_revision
  claim keeps_rules(old self, self, :act(name, :withdraw(word)))

  @check_removable(name, word)
  draft = @open[name].drafts.swap_remove(word) else panic("it was just found")
  id = draft.id(name.editor(), word)
  send_back_readers(edit @open, edit @inboxes, id, :withdrawn(id))
  @forget_homes(id.author, [word])
}

fn Engine.abort(edit self, name: TransactionName) {
  claim if fails { identical(self, old self) }
  claim keeps_rules(old self, self, :act(name, :abort))
  claim @inboxes.has_all_of(old @inboxes)

  if not @open.has(name) { fail Refusal.not_open }
  work = @open.swap_remove(name) else panic("it was just found")
  @roster.remove(name)
  spec others = @open
  report_abort(edit @open, edit @inboxes, name, work)

  // Whoever still waits hadn't read any of the drafts that are gone.
  proof abort_keeps_waiters_current(@homes, old @open, others, @open, name, @entries)
  @forget_homes(name.editor(), work.drafts.keys())
}

fn report_abort(
  edit open: Transactions,
  edit inboxes: Inboxes,
  holder: TransactionName,
  work: Transaction,
) {
  claim every word, draft in work.drafts { has_sent_back(open, draft.id(holder.editor(), word)) }
  claim every word, draft in work.drafts {
    has_told(
      open,
      inboxes,
      draft.id(holder.editor(), word),
      :withdrawn(draft.id(holder.editor(), word)),
    )
  }

  claim inboxes.has_all_of(old inboxes)
  claim has_same_work(old open, open) and has_same_readings(old open, open)

  for word, draft in work.drafts {
    id = draft.id(holder.editor(), word)
    send_back_readers(edit open, edit inboxes, id, :withdrawn(id))
  }
}

// A review may lead to edits, so those who are sent back have to ask to commit again.
fn send_back_readers(edit open: Transactions, edit inboxes: Inboxes, id: DraftId, notice: Notice) {
  claim has_sent_back(open, id) and has_told(open, inboxes, id, notice)
  claim inboxes.has_all_of(old inboxes)
  claim has_same_work(old open, open) and has_same_readings(old open, open)

  for reader, edit work in open {
    if work.relies_on(:draft(id)) {
      work.is_waiting = false
      inboxes.post(reader, notice)
    }
  }
}

// Keeps the list of homes from growing, once these drafts are gone.
fn Engine.forget_homes(edit self, author: Editor, words: [Headword]) {
  claim identical(self, Engine { ..old self, homes: @homes })
  claim has_same_drafts(@open, old @homes, @homes)

  for word in words {
    invariant identical(self, Engine { ..old self, homes: @homes })
    invariant has_same_drafts(@open, old @homes, @homes)

    if @draft_by(author, word) is none { @homes.set(author, word, author.plain()) }
  }
}

fn Engine.check_editable(self, name: TransactionName) {
  if @transaction(name).is_waiting { fail Refusal.waiting }
}

fn Engine.check_not_elsewhere(self, name: TransactionName, word: Headword) {
  holder = @homes.of(name.editor(), word)
  if holder != name and @draft_by(name.editor(), word) is not none {
    fail Refusal.held_elsewhere(word, holder)
  }
}

fn Engine.check_has_draft(self, name: TransactionName, word: Headword) {
  if @transaction(name).drafts.has(word) { return }
  @check_not_elsewhere(name, word)
  fail Refusal.no_draft(word)
}

fn Engine.check_removable(self, name: TransactionName, word: Headword) {
  @check_editable(name)
  @check_has_draft(name, word)
}
