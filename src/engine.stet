// The dictionary and its open transactions. It uses no ports, and only `apply` changes it.
part engine/committing
part engine/conflicts
part engine/editing
part engine/lemmas
part engine/moving
part engine/reading
part engine/sharing
part rules

import bytes { Bytes }
import ./homes { Homes }
import ./names { Editor, Headword, TransactionName }
import ./notices { Inboxes, Notice }
import ./roster { Roster }
import ./transaction {
  Draft, DraftId, Revision, Source, Summary, Transaction, Transactions, no_revision,
}

pub data Entry { text: Text, revision: Revision, author: Editor }

pub data Commit { members: Map<TransactionName, Summary> }

pub type Engine {
  pub readonly entries: Map<Headword, Entry> = Map(),
  pub readonly open: Transactions = Map(),
  pub readonly last_revision: Revision = 0,
  pub readonly history: List<Commit> = [],
  pub readonly inboxes: Inboxes = Inboxes.new(),
  pub readonly homes: Homes = Homes.new(),
  roster: Roster = Roster.new(),  // of the open transactions
}
  claim every _, work in @open {
    every _, draft in work.drafts {
      draft.revision <= @last_revision and draft.first_revision <= @last_revision
    }
  }

  // Each draft is where it's looked for. So an editor has at most one draft of a headword.
  claim are_drafts_at_home(@open, @homes)

  // Whoever has read a draft doesn't hold it. No later draft can be taken for one that's gone.
  claim are_readings_sound(@open, @homes, @last_revision)

  // Whoever has something to review has been sent back, so isn't waiting to commit.
  claim are_waiters_current(@open, @homes, @entries)

pub Engine is Bytes

pub type Action =
  | begin
  // This does just what `begin` does, and is saved in its place for a name such as bruno/later. A
  // build from before labels doesn't know this case, so it refuses the journal. Given a `begin`, it
  // would carry on, and take bruno/later for another editor.
  | begin_labeled
  | write(Headword, Text)
  | share(Headword, Editor)
  | unshare(Headword, Set<Editor>)
  | withdraw(Headword)
  | move(Headword, TransactionName)
  | consult(Source)            // The transaction is about to be shown this.
  | confirm(Source, Revision)  // It has been shown that, at this revision.
  | ask_to_commit
  | resume
  | abort
  | hear(Int)  // It has been shown its notices, up to this number.

pub type Change =
  | act(TransactionName, Action)
  | commit(Set<TransactionName>)
  // The group can't commit, as it has two drafts of one headword.
  | send_back_rivals(Set<TransactionName>)
  // The group can't commit, as it would replace what a member read by an unread draft.
  | send_back_unread(Set<TransactionName>)

pub type Refusal =
  | already_open
  | not_open
  | waiting
  | not_waiting
  | no_draft(Headword)
  | held_elsewhere(Headword, TransactionName)
  | own_draft
  | not_shared(Editor, Headword)
  | not_invited(Headword, List<Editor>)
  | unreviewed(List<Source>)
  | bad_destination(TransactionName)
  | destination_waiting(TransactionName)
  | destination_unreviewed(TransactionName)
  | too_many_readings(Headword)
  | not_ready
  | commit_blocked

pub fn Engine.new() -> Engine { Engine {} }

// A change that's refused leaves everything as it was.
pub fn Engine.apply(edit self, change: Change) {
  claim if fails { identical(self, old self) }

  // No revision number is given twice.
  claim @last_revision >= old @last_revision

  // Only a commit changes the finished entries, and only if it keeps to the rules.
  claim change is :commit(_) or identical(@entries, old @entries)
  claim if succeeds and change is :commit(group) {
    every member in group {
      may_commit(old self, member, group) and has_committed(old self, self, member)
    }
  }

  // A group that keeps to them is never refused, unless it has two drafts of one headword.
  claim if change is :commit(group)
      and (every member in group { may_commit(old self, member, group) })
      and has_no_rivals(old @open, group) {
    succeeds
  }

  // A group that has two is broken up, by sending back at least one of its members.
  claim if change is :send_back_rivals(group) {
    succeeds
      and (has_no_rivals(old @open, group) or any member in group { not is_waiting(self, member) })
  }

  // So is one with a replacement that a member hasn't read.
  claim if change is :send_back_unread(group) {
    succeeds
      and (has_read_replacements(old @open, group)
        or any member in group { not is_waiting(self, member) })
  }

  // A draft's text changes only when its author writes it, and then it has a new revision.
  claim keeps_texts(old self, self, change)

  // A draft is only gone if its author withdrew it, aborted or committed.
  claim keeps_drafts(old self, self, change)

  // Only a draft's author can invite someone to it, or take an invitation back.
  claim keeps_invitations(old self, self, change)

  // A reading is only dropped or brought up to date by its own transaction's receipt, or by the
  // commit of the very revision that was seen, or by a move into that transaction.
  claim keeps_readings(old self, self, change)

  // The readers of a draft that's changed or withdrawn get a notice, which only their own receipt
  // removes.
  claim tells_readers(old self, self, change) and keeps_notices(old self, self, change)

  // A transaction is only waiting to commit because it asked to.
  claim keeps_requests(old self, self, change)

  // While it goes on waiting, it gets no draft, and only a commit changes what it has read.
  claim keeps_waiters(old self, self, change)

  // A move is refused for just the reasons in the rules. It takes the draft's readers along, and
  // whatever the draft may rest on.
  claim if change is :act(from, :move(word, to)) { succeeds == may_move(old self, from, word, to) }

  claim if succeeds and change is :act(from, :move(word, to)) {
    has_moved(old self, self, from, word, to)
      and has_carried_readings(old self, self, from, to)
      and keeps_dependencies(old self, self, from, word, to)
  }

  // Taking back invitations is refused for just its reasons too. It shuts those colleagues out,
  // and disturbs nobody.
  claim if change is :act(name, :unshare(word, colleagues)) {
    succeeds == may_unshare(old self, name, word, colleagues)
  }

  claim if succeeds and change is :act(name, :unshare(word, colleagues)) {
    has_unshared(old self, self, name, word, colleagues)
  }

  match change {
    :act(name, action) => match action {
      :begin | :begin_labeled => @begin(name)
      :write(word, text) => @write(name, word, text)
      :share(word, colleague) => @share(name, word, colleague)
      :unshare(word, colleagues) => @unshare(name, word, colleagues)
      :withdraw(word) => @withdraw(name, word)
      :move(word, to) => @move(name, word, to)
      :consult(source) => @consult(name, source)
      :confirm(source, revision) => @confirm(name, source, revision)
      :ask_to_commit => @ask_to_commit(name)
      :resume => @resume(name)
      :abort => @abort(name)
      :hear(number) => @inboxes.clear_through(name, number)
    }
    :commit(group) => @commit(group)
    :send_back_rivals(group) => @send_back_rivals(group)
    :send_back_unread(group) => @send_back_unread(group)
  }
}

pub fn Engine.transaction(self, name: TransactionName) -> read Transaction {
  @open.get(name) else fail Refusal.not_open
}

pub fn Engine.has_open(self, editor: Editor) -> Bool {
  @open.has(editor.plain()) or @roster.lists(editor)
}

pub fn Engine.transactions_of(self, editor: Editor) -> List<TransactionName> {
  @roster.candidates(editor).filter(name => @open.has(name))
}

// The other open transactions of the same editor.
pub fn Engine.siblings(self, name: TransactionName) -> List<TransactionName> {
  @transactions_of(name.editor()).filter(other => other != name)
}

// How many entries, transactions, drafts and readings there are.
pub fn Engine.item_count(self) -> Int {
  var count = @entries.size
  for _, work in @open { count += 1 + work.drafts.size + work.readings.size }
  count
}

// The editor's draft of this headword, in whichever of their transactions.
pub fn Engine.draft_by(self, author: Editor, word: Headword) -> read Draft? {
  holder = @homes.of(author, word)
  if holder.editor() != author { return none }  // A name with a label is no editor's.
  (try @open.get(holder)).drafts.get(word)
}

// Returns none once the draft has been withdrawn or committed.
pub fn Engine.draft(self, id: DraftId) -> read Draft? {
  found = try @draft_by(id.author, id.word)
  if found.first_revision == id.first_revision { found } else { none }
}

pub fn Engine.revision_of(self, source: Source) -> Revision {
  match source {
    :entry(word) => @entries.get(word)?.revision else no_revision
    :draft(id) => @draft(id)?.revision else no_revision
  }
}
