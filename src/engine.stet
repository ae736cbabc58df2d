// The dictionary and its open transactions. It uses no ports, and only `apply` changes it.
part lemmas, rules

import bytes { Bytes }
import ./names { Editor, Headword }
import ./notices { Inboxes, Notice }
import ./transaction { Draft, DraftId, Revision, Source, Summary, Transaction, no_revision }

pub data Entry { text: Text, revision: Revision, author: Editor }

pub data Commit { members: Map<Editor, Summary> }

pub type Engine {
  pub readonly entries: Map<Headword, Entry> = Map(),
  pub readonly open: Map<Editor, Transaction> = Map(),
  pub readonly last_revision: Revision = 0,
  pub readonly history: List<Commit> = [],
  pub readonly inboxes: Inboxes = Inboxes.new(),
}
  claim every _, work in @open {
    every _, draft in work.drafts {
      draft.revision <= @last_revision and draft.first_revision <= @last_revision
    }
  }

  // Whoever has read a draft is invited to it, and no later draft can be taken for one that's gone.
  claim are_readers_invited(@open, @last_revision)

  // Whoever has something to review has been sent back, so isn't waiting to commit.
  claim are_waiters_current(@open, @entries)

pub Engine is Bytes

pub type Action =
  | begin
  | write(Headword, Text)
  | share(Headword, Editor)
  | withdraw(Headword)
  | consult(Source)            // The editor is about to be shown this.
  | confirm(Source, Revision)  // They have been shown it, at this revision.
  | ask_to_commit
  | resume
  | abort
  | hear(Int)  // They have been shown their notices, up to this number.

pub type Change =
  | act(Editor, Action)
  | commit(Set<Editor>)
  | send_back_rivals(Set<Editor>)  // The group can't commit, as it has two drafts of one headword.
  | send_back_unread(Set<Editor>)  // Or as it would replace what a member read, by an unread draft.

pub type Refusal =
  | already_open
  | not_open
  | waiting
  | not_waiting
  | no_draft(Headword)
  | own_draft
  | not_shared(Editor, Headword)
  | unreviewed(List<Source>)
  | not_ready

// The rules for committing, in terms of the stored data alone. The member has asked to commit. Each
// draft that they rely on is still there, at the revision that they saw, and commits with them.
// Each finished entry that they've read or would replace is at the revision that they saw.
pub spec fn may_commit(state: Engine, member: Editor, group: Set<Editor>) -> Bool {
  work = state.open.get(member) else return false
  work.is_waiting
    and (every source, seen in work.readings {
      match source {
        :entry(word) => (state.entries.get(word)?.revision else no_revision) == seen
        :draft(id) => group.has(id.author)
          and state.open.get(id.author) is some(theirs)
          and theirs.drafts.get(id.word) is some(draft)
          and draft.first_revision == id.first_revision
          and draft.revision == seen
      }
    })
    and every word, _ in work.drafts {
      if state.entries.get(word) is some(entry) {
        (work.readings.get(:entry(word)) else no_revision) == entry.revision
      }
    }
}

// The member's transaction is over, and each of its drafts is now the finished entry.
spec fn has_committed(before: Engine, after: Engine, member: Editor) -> Bool {
  work = before.open.get(member) else return false
  not after.open.has(member) and every word, draft in work.drafts {
    after.entries.get(word) is some(entry)
      and entry.text == draft.text
      and entry.revision == draft.revision
  }
}

spec fn has_drafted(open: Map<Editor, Transaction>, editor: Editor, word: Headword) -> Bool {
  open.get(editor) is some(work) and work.drafts.has(word)
}

pub spec fn has_no_rivals(open: Map<Editor, Transaction>, group: Set<Editor>) -> Bool {
  every one, work in open {
    every word, _ in work.drafts {
      every other in group {
        not group.has(one) or other == one or not has_drafted(open, other, word)
      }
    }
  }
}

spec fn is_rival(state: Engine, group: Set<Editor>, editor: Editor) -> Bool {
  group.has(editor) and state.open.get(editor) is some(work) and any word, _ in work.drafts {
    any other in group { other != editor and has_drafted(state.open, other, word) }
  }
}

// Whoever in the group has read an entry, or read that there's none, has also read the final
// revision of each draft with which another member would replace it.
pub spec fn has_read_replacements(open: Map<Editor, Transaction>, group: Set<Editor>) -> Bool {
  every reader, work in open {
    every author, theirs in open {
      every word, draft in theirs.drafts {
        if group.has(reader)
            and group.has(author)
            and reader != author
            and work.readings.has(:entry(word)) {
          work.readings.get(:draft(draft.id(author, word))) == draft.revision
        }
      }
    }
  }
}

pub fn Engine.new() -> Engine { Engine {} }

// A change that's refused leaves everything as it was.
pub fn Engine.apply(edit self, change: Change) {
  claim if fails { identical(self, old self) }

  // No revision number is given twice.
  claim @last_revision >= old @last_revision

  // Only a commit changes the finished entries, and only if it keeps to the rules.
  claim change is :commit(_) or identical(@entries, old @entries)
  claim if succeeds and change is :commit(group) {
    every member in group {
      may_commit(old self, member, group) and has_committed(old self, self, member)
    }
  }

  // A group that keeps to them is never refused, unless it has two drafts of one headword.
  claim if change is :commit(group)
      and (every member in group { may_commit(old self, member, group) })
      and has_no_rivals(old @open, group) {
    succeeds
  }

  // A group that has two is broken up, by sending back at least one of its members.
  claim if change is :send_back_rivals(group) {
    succeeds
      and (has_no_rivals(old @open, group) or any member in group { not is_waiting(self, member) })
  }

  // So is one with a replacement that a member hasn't read.
  claim if change is :send_back_unread(group) {
    succeeds
      and (has_read_replacements(old @open, group)
        or any member in group { not is_waiting(self, member) })
  }

  // A draft's text changes only when its author writes it, and then it has a new revision.
  claim keeps_texts(old self, self, change)

  // A draft is only gone if its author withdrew it, aborted or committed.
  claim keeps_drafts(old self, self, change)

  // Only a draft's author can invite someone to it.
  claim keeps_invitations(old self, self, change)

  // A reading is only dropped or brought up to date by its own editor's review, or by the commit of
  // the very revision that they saw.
  claim keeps_readings(old self, self, change)

  // The readers of a draft that's changed or withdrawn get a notice, which only their own receipt
  // removes.
  claim tells_readers(old self, self, change) and keeps_notices(old self, self, change)

  // An editor is only waiting to commit because they asked to.
  claim keeps_requests(old self, self, change)

  // While they go on waiting, only a commit changes what they've read.
  claim keeps_waiters(old self, self, change)

  match change {
    :act(editor, action) => match action {
      :begin => @begin(editor)
      :write(word, text) => @write(editor, word, text)
      :share(word, colleague) => @share(editor, word, colleague)
      :withdraw(word) => @withdraw(editor, word)
      :consult(source) => @consult(editor, source)
      :confirm(source, revision) => @confirm(editor, source, revision)
      :ask_to_commit => @ask_to_commit(editor)
      :resume => @resume(editor)
      :abort => @abort(editor)
      :hear(number) => @inboxes.clear_through(editor, number)
    }
    :commit(group) => @commit(group)
    :send_back_rivals(group) => @send_back_rivals(group)
    :send_back_unread(group) => @send_back_unread(group)
  }
}

pub fn Engine.transaction(self, editor: Editor) -> read Transaction {
  @open.get(editor) else fail Refusal.not_open
}

// Returns none once the draft has been withdrawn or committed.
pub fn Engine.draft(self, id: DraftId) -> read Draft? {
  found = try (try @open.get(id.author)).drafts.get(id.word)
  if found.first_revision == id.first_revision { found } else { none }
}

spec fn is_invited(state: Engine, reader: Editor, author: Editor, word: Headword) -> Bool {
  state.open.get(author) is some(work)
    and work.drafts.get(word) is some(draft)
    and draft.invited.has(reader)
}

// Someone who isn't invited can't tell whether there's a draft.
pub fn Engine.shared_draft(self, reader: Editor, author: Editor, word: Headword) -> DraftId {
  claim succeeds == (reader != author and is_invited(self, reader, author, word))

  if reader == author { fail Refusal.own_draft }
  if @open.get(author) is some(work)
      and work.drafts.get(word) is some(draft)
      and draft.invited.has(reader) {
    return draft.id(author, word)
  }

  fail Refusal.not_shared(author, word)
}

pub fn Engine.revision_of(self, source: Source) -> Revision {
  match source {
    :entry(word) => @entries.get(word)?.revision else no_revision
    :draft(id) => @draft(id)?.revision else no_revision
  }
}

fn Engine.is_gone(self, source: Source) -> Bool { source is :draft(id) and @draft(id) is none }

// Whether the editor has seen the source as it now is. A draft that's gone stays unreviewed until
// its review removes it from their readings.
pub fn Engine.is_reviewed(self, work: Transaction, source: Source) -> Bool {
  not @is_gone(source) and work.seen(source) == @revision_of(source)
}

pub fn Engine.unreviewed(self, work: Transaction) -> List<Source> {
  claim every source in result { work.relies_on(source) and not @is_reviewed(work, source) }
  claim every source, _ in work.readings { @is_reviewed(work, source) or result.has(source) }
  claim every word, _ in work.drafts {
    @is_reviewed(work, :entry(word)) or result.has(:entry(word))
  }

  work.sources().filter(source => not @is_reviewed(work, source))
}

// The authors of the drafts that this transaction has read, and that are still there.
pub fn Engine.dependencies(self, work: Transaction) -> List<Editor> {
  work.readings.filter_map((source, _) => {
    if source is :draft(id) and @draft(id) is not none { id.author } else { none }
  })
}

// Whether all of these editors have asked to commit, have seen the final version of all that they
// rely on, and depend on nobody else.
pub fn Engine.is_ready(self, group: Set<Editor>) -> Bool {
  claim result == every member in group { may_commit(self, member, group) }

  group.all(member => @is_member_ready(member, group))
}

fn Engine.is_member_ready(self, member: Editor, group: Set<Editor>) -> Bool {
  claim result == may_commit(self, member, group)

  work = @open.get(member) else return false
  work.is_waiting
    and work.readings.all((source, _) => source is not :draft(id) or group.has(id.author))
    and work.readings.all((source, _) => @is_reviewed(work, source))
    and work.drafts.all((word, _) => @is_reviewed(work, :entry(word)))
}

// The headwords that several members have drafted, and those members.
pub fn Engine.rivals(self, group: Set<Editor>) -> Map<Headword, List<Editor>> {
  claim result.is_empty() == has_no_rivals(@open, group)
  claim every word, members in result {
    members.size > 1
      and members[0] != members[1]
      and every member in members { group.has(member) and has_drafted(@open, member, word) }
  }

  var authors = authors_by_word(@open, group)
  spec all = authors
  authors.retain((_, members) => members.size > 1)
  prove every word, members in authors {
    members[0] != members[1]
      and has_drafted(@open, members[0], word)
      and has_drafted(@open, members[1], word)
      and group.has(members[0])
      and group.has(members[1])
  }

  prove if authors.is_empty() {
    every _, members in all { members.size <= 1 }
  }

  authors
}

// The group's drafts that would replace what another member has read, and the members who have yet
// to read each.
pub fn Engine.unread_replacements(self, group: Set<Editor>) -> Map<DraftId, List<Editor>> {
  claim result.is_empty() == has_read_replacements(@open, group)
  claim every _, readers in result { not readers.is_empty() }
  claim every id: DraftId {
    every reader: Editor {
      is_reader(result, id, reader) == must_read(@open, group, reader, id)
    }
  }

  authors = authors_by_word(@open, group)
  var unread = Map<DraftId, List<Editor>>()
  for reader in group {
    invariant every _, readers in unread { not readers.is_empty() }
    invariant every id: DraftId {
      every done: Editor {
        is_reader(unread, id, done) == (not _rest.has(done) and must_read(@open, group, done, id))
      }
    }

    spec earlier = unread
    ids = unread_by(@open, reader, authors)
    for at, id in ids {
      invariant every _, readers in unread { not readers.is_empty() }
      invariant every other: DraftId {
        every editor: Editor {
          is_reader(unread, other, editor)
            == (is_reader(earlier, other, editor) or (editor == reader and ids[..at].has(other)))
        }
      }

      unread.get_or_insert(id, []).push(reader)
    }
  }

  prove every id, readers in unread { must_read(@open, group, readers[0], id) }
  prove if not unread.is_empty() {
    must_read(@open, group, unread.entry_list()[0].value[0], unread.entry_list()[0].key)
  }

  proof nobody_must_read(@open, group)
  unread
}

// The drafts by these authors that would replace what the reader has read, and that they haven't.
fn unread_by(
  open: Map<Editor, Transaction>,
  reader: Editor,
  authors: Map<Headword, List<Editor>>,
) -> List<DraftId> {
  claim every id: DraftId {
    result.has(id) == (is_among(authors, id.word, id.author) and has_missed(open, reader, id))
  }

  work = open.get(reader) else return []
  var ids = List<DraftId>()
  for source, _ in work.readings {
    invariant every id: DraftId {
      ids.has(id)
        == (not _rest.has(:entry(id.word))
          and is_among(authors, id.word, id.author)
          and has_missed(open, reader, id))
    }

    :entry(word) = source else continue
    theirs = authors.get(word) else continue
    spec earlier = ids
    for at, author in theirs {
      invariant every id: DraftId {
        ids.has(id)
          == (earlier.has(id)
            or (id.word == word and theirs[..at].has(id.author) and has_missed(open, reader, id)))
      }

      draft = open[author].drafts[word]
      id = draft.id(author, word)
      if author != reader and work.readings.get(:draft(id)) != draft.revision { ids.push(id) }
    }
  }

  ids
}

fn authors_by_word(
  open: Map<Editor, Transaction>,
  group: Set<Editor>,
) -> Map<Headword, List<Editor>> {
  claim every word: Headword {
    every editor: Editor {
      is_among(result, word, editor) == (group.has(editor) and has_drafted(open, editor, word))
    }
  }

  claim every _, members in result { members.size < 2 or members[0] != members[1] }

  var authors = Map<Headword, List<Editor>>()
  for member in group {
    invariant every word: Headword {
      every editor: Editor {
        is_among(authors, word, editor)
          == (group.has(editor) and not _rest.has(editor) and has_drafted(open, editor, word))
      }
    }

    invariant every _, members in authors { members.size < 2 or members[0] != members[1] }

    work = open.get(member) else continue
    spec earlier = authors
    for word, _ in work.drafts {
      invariant every other: Headword {
        every editor: Editor {
          is_among(authors, other, editor)
            == (is_among(earlier, other, editor)
              or (editor == member and work.drafts.has(other) and not _rest.has(other)))
        }
      }

      invariant every _, members in authors { members.size < 2 or members[0] != members[1] }

      prove not is_among(authors, word, member)
      authors.get_or_insert(word, []).push(member)
    }
  }

  authors
}

fn Engine.check_editable(self, editor: Editor) {
  if @transaction(editor).is_waiting { fail Refusal.waiting }
}

fn Engine.begin(edit self, editor: Editor) {
  if @open.has(editor) { fail Refusal.already_open }
  @open[editor] = Transaction {}
}

fn Engine.write(edit self, editor: Editor, word: Headword, text: Str) {
  // A different text gets a revision that no draft has had, so every reading of it is out of date.
  claim if succeeds { @open[editor].drafts[word].text == text }
  claim if succeeds and (old @open)[editor].drafts.get(word)?.text != text {
    @open[editor].drafts[word].revision == @last_revision > old @last_revision
  }

  @check_editable(editor)
  if @open[editor].drafts.get(word)?.text == text { return }
  @last_revision += 1
  revision = @last_revision
  if edit @open[editor].drafts.get(word) is some(draft) {
    draft.text = text
    draft.revision = revision
    id = draft.id(editor, word)
    send_back_readers(edit @open, edit @inboxes, id, :changed(id))
  } else {
    @open[editor].drafts[word] = Draft { text, revision, first_revision: revision }
  }
}

// An editor may do this while waiting, as it doesn't change what they commit.
fn Engine.share(edit self, editor: Editor, word: Headword, colleague: Editor) {
  edit work = @open.get(editor) else fail Refusal.not_open
  edit draft = work.drafts.get(word) else fail Refusal.no_draft(word)
  if colleague == editor { fail Refusal.own_draft }
  if draft.invited.add(colleague) { @inboxes.post(colleague, :invited(draft.id(editor, word))) }
}

fn Engine.withdraw(edit self, editor: Editor, word: Headword) {
  @check_editable(editor)
  draft = @open[editor].drafts.swap_remove(word) else fail Refusal.no_draft(word)
  id = draft.id(editor, word)
  send_back_readers(edit @open, edit @inboxes, id, :withdrawn(id))
}

// A review may lead to edits, so those who are sent back have to ask to commit again.
fn send_back_readers(
  edit open: Map<Editor, Transaction>,
  edit inboxes: Inboxes,
  id: DraftId,
  notice: Notice,
) {
  claim has_sent_back(open, id) and has_told(open, inboxes, id, notice)
  claim inboxes.has_all_of(old inboxes)
  claim has_same_work(old open, open) and has_same_readings(old open, open)

  for reader, edit work in open {
    if work.relies_on(:draft(id)) {
      work.is_waiting = false
      inboxes.post(reader, notice)
    }
  }
}

// A read has two halves, so that a kill is safe on either side of the printing. This half is saved
// before the editor sees anything, and makes them rely on the source.
fn Engine.consult(edit self, editor: Editor, source: Source) {
  claim if succeeds and source is :draft(id) { is_invited(old self, editor, id.author, id.word) }
  claim if succeeds { @open[editor].readings.has(source) }

  work = @transaction(editor)
  if source is :draft(id) and @shared_draft(editor, id.author, id.word) != id {
    fail Refusal.not_shared(id.author, id.word)
  }

  if work.readings.has(source) { return }
  @check_editable(editor)
  @open[editor].readings[source] = no_revision
}

// This half is saved after the printing, and is what counts as a review. Other runs may have moved
// on in between, so one that no longer applies is ignored.
fn Engine.confirm(edit self, editor: Editor, source: Source, revision: Revision) {
  work = @open.get(editor) else return
  if not work.relies_on(source) or @is_reviewed(work, source) { return }
  if @is_gone(source) and revision == no_revision {
    @open[editor].readings.swap_remove(source)
  } else {
    @open[editor].readings[source] = revision
  }
}

fn Engine.ask_to_commit(edit self, editor: Editor) {
  unreviewed = @unreviewed(@transaction(editor))
  if not unreviewed.is_empty() { fail Refusal.unreviewed(unreviewed) }
  @open[editor].is_waiting = true
}

fn Engine.resume(edit self, editor: Editor) {
  if not @transaction(editor).is_waiting { fail Refusal.not_waiting }
  @open[editor].is_waiting = false
}

fn Engine.abort(edit self, editor: Editor) {
  claim if fails { identical(self, old self) }
  claim keeps_texts(old self, self, :act(editor, :abort))
  claim keeps_drafts(old self, self, :act(editor, :abort))
  claim keeps_invitations(old self, self, :act(editor, :abort))
  claim keeps_readings(old self, self, :act(editor, :abort))
  claim keeps_requests(old self, self, :act(editor, :abort))
  claim keeps_waiters(old self, self, :act(editor, :abort))
  claim tells_readers(old self, self, :act(editor, :abort))
  claim @inboxes.has_all_of(old @inboxes)

  if not @open.has(editor) { fail Refusal.not_open }
  work = @open.swap_remove(editor) else panic("it was just found")
  spec others = @open
  report_abort(edit @open, edit @inboxes, editor, work)

  // Whoever still waits hadn't read any of the drafts that are gone.
  proof abort_keeps_waiters_current(old @open, others, @open, editor, @entries)
}

fn report_abort(
  edit open: Map<Editor, Transaction>,
  edit inboxes: Inboxes,
  author: Editor,
  work: Transaction,
) {
  claim every word, draft in work.drafts { has_sent_back(open, draft.id(author, word)) }
  claim every word, draft in work.drafts {
    has_told(open, inboxes, draft.id(author, word), :withdrawn(draft.id(author, word)))
  }

  claim inboxes.has_all_of(old inboxes)
  claim has_same_work(old open, open) and has_same_readings(old open, open)

  for word, draft in work.drafts {
    id = draft.id(author, word)
    send_back_readers(edit open, edit inboxes, id, :withdrawn(id))
  }
}

fn Engine.commit(edit self, group: Set<Editor>) {
  claim if fails { identical(self, old self) }
  claim if succeeds {
    every member in group {
      may_commit(old self, member, group) and has_committed(old self, self, member)
    }
  }

  // A group isn't held up by anything else, such as an outsider's draft.
  claim if (every member in group { may_commit(old self, member, group) })
      and has_no_rivals(old @open, group) {
    succeeds
  }

  // No other entry is changed or lost.
  claim every word: Headword {
    @entries.get(word) == (old @entries).get(word)
      or any member in group { has_drafted(old @open, member, word) }
  }

  claim keeps_texts(old self, self, :commit(group))
  claim keeps_drafts(old self, self, :commit(group))
  claim keeps_invitations(old self, self, :commit(group))
  claim keeps_readings(old self, self, :commit(group))
  claim keeps_requests(old self, self, :commit(group))
  claim @inboxes.has_all_of(old @inboxes)

  if not @is_ready(group) { fail Refusal.not_ready }
  closed = @open.filter((editor, _) => group.has(editor))
  finished = entries_from(closed) else fail Refusal.not_ready
  put_all(edit @entries, finished)

  // The whole group leaves first, so that none of it is sent back by the rest's entries.
  @open.retain((editor, _) => not group.has(editor))
  members = Map.of_pairs(closed.map((editor, work) => (editor, work.summary())))
  @history.push(Commit { members })
  spec others = @open
  report_commit(edit @open, edit @inboxes, closed, proof_only(finished))
  proof readings_follow_more_entries(others, @open, finished, @entries)
  proof commit_keeps_readers_invited(old @open, others, @open, @entries, @last_revision)
  proof commit_keeps_waiters_current(
    old @open,
    closed,
    others,
    @open,
    old @entries,
    finished,
    @entries,
  )
}

// Returns none if two of the transactions have drafted the same headword.
fn entries_from(closed: Map<Editor, Transaction>) -> Map<Headword, Entry>? {
  claim if result is some(finished) {
    every author, work in closed {
      every word, draft in work.drafts {
        finished.get(word) == Entry { text: draft.text, revision: draft.revision, author }
      }
    }
  }

  claim if result is some(finished) {
    every word, entry in finished { has_drafted(closed, entry.author, word) }
  }

  claim if result is none {
    any one, work in closed {
      any word, _ in work.drafts {
        any other, theirs in closed { other != one and theirs.drafts.has(word) }
      }
    }
  }

  var finished = Map<Headword, Entry>()
  for author, work in closed {
    invariant every done, entry in finished {
      has_drafted(closed, entry.author, done) and not _rest.has(entry.author)
    }

    for word, draft in work.drafts {
      if finished.has(word) { return none }
      finished[word] = Entry { text: draft.text, revision: draft.revision, author }
    }
  }

  finished
}

fn put_all(edit entries: Map<Headword, Entry>, finished: Map<Headword, Entry>) {
  claim every word: Headword {
    entries.get(word)
      == if finished.has(word) { finished.get(word) } else { (old entries).get(word) }
  }

  for word, entry in finished { entries[word] = entry }
}

fn report_commit(
  edit open: Map<Editor, Transaction>,
  edit inboxes: Inboxes,
  closed: Map<Editor, Transaction>,
  finished: ProofOnly<Map<Headword, Entry>>,
) {
  proved require every author, work in closed {
    every word, draft in work.drafts { is_entry(finished, draft.id(author, word), draft.revision) }
  }

  claim inboxes.has_all_of(old inboxes)
  claim has_same_work(old open, open) and readings_follow(old open, open, finished)
  claim every author, work in closed {
    every word, draft in work.drafts { has_announced(open, draft.id(author, word), draft.revision) }
  }

  for author, work in closed {
    // Announcing one draft doesn't undo the announcing of another.
    invariant readings_follow(old open, open, finished)
    invariant every member, theirs in closed {
      _rest.has(member) or every word, draft in theirs.drafts {
        has_announced(open, draft.id(member, word), draft.revision)
      }
    }

    inboxes.post(author, :committed(closed.keys().filter(member => member != author)))
    for word, draft in work.drafts {
      spec so_far = open
      announce(edit open, edit inboxes, draft.id(author, word), draft.revision, finished)
      proof readings_follow_twice(old open, so_far, open, finished)
    }
  }
}

// Sends back whoever relies on the entry that this draft has replaced, unless they've seen it.
fn announce(
  edit open: Map<Editor, Transaction>,
  edit inboxes: Inboxes,
  id: DraftId,
  revision: Revision,
  finished: ProofOnly<Map<Headword, Entry>>,
) {
  proved require is_entry(finished, id, revision)
  claim inboxes.has_all_of(old inboxes)
  claim has_same_work(old open, open) and readings_follow(old open, open, finished)
  claim has_announced(open, id, revision)
  claim every other: DraftId {
    every its_revision: Revision {
      if is_entry(finished, other, its_revision) and has_announced(old open, other, its_revision) {
        has_announced(open, other, its_revision)
      }
    }
  }

  for reader, edit work in open {
    if follow(edit work, id, revision, finished) { inboxes.post(reader, :replaced(id.word)) }
  }
}

// Returns true if it sends the editor back.
fn follow(
  edit work: Transaction,
  id: DraftId,
  revision: Revision,
  finished: ProofOnly<Map<Headword, Entry>>,
) -> Bool {
  proved require is_entry(finished, id, revision)
  claim has_followed(work, id, revision)
  claim every other: DraftId {
    every its_revision: Revision {
      if is_entry(finished, other, its_revision) and has_followed(old work, other, its_revision) {
        has_followed(work, other, its_revision)
      }
    }
  }

  entry = Source.entry(id.word)
  work.follow_commit(id, revision)
  if not work.relies_on(entry) or work.seen(entry) == revision { return false }
  work.is_waiting = false
  true
}

fn Engine.send_back_rivals(edit self, group: Set<Editor>) {
  claim has_same_work(old @open, @open) and has_same_readings(old @open, @open)
  claim @inboxes.has_all_of(old @inboxes)
  claim has_no_rivals(old @open, group) or any member in group { not is_waiting(self, member) }

  // Nobody is sent back but a member who has drafted the same headword as another.
  claim every editor: Editor {
    is_waiting(self, editor) == is_waiting(old self, editor) or is_rival(old self, group, editor)
  }

  rivals = @rivals(group)
  for word, members in rivals {
    invariant has_same_work(old @open, @open) and has_same_readings(old @open, @open)
    invariant every done, theirs in rivals {
      _rest.has(done) or every member in theirs { not is_waiting(self, member) }
    }

    invariant every editor: Editor {
      is_waiting(self, editor) == is_waiting(old self, editor) or is_rival(old self, group, editor)
    }

    spec earlier = self
    for at, member in members {
      invariant has_same_work(old @open, @open) and has_same_readings(old @open, @open)
      invariant every editor: Editor {
        is_waiting(self, editor) == (is_waiting(earlier, editor) and not members[..at].has(editor))
      }

      @open[member].is_waiting = false
      @inboxes.post(member, :rivaled(word, members.filter(other => other != member)))
    }
  }

  proof sending_back_keeps_waiters_current(old @open, @open, @entries)
  prove if not rivals.is_empty() {
    group.has(rivals.entry_list()[0].value[0])
      and not is_waiting(self, rivals.entry_list()[0].value[0])
  }
}

fn Engine.send_back_unread(edit self, group: Set<Editor>) {
  claim has_same_work(old @open, @open) and has_same_readings(old @open, @open)
  claim @inboxes.has_all_of(old @inboxes)
  claim has_read_replacements(old @open, group)
    or any member in group { not is_waiting(self, member) }

  // Each member who must read a draft is sent back and told so. So is its author, if they must
  // share it first.
  claim every id: DraftId {
    every reader: Editor {
      if must_read(old @open, group, reader, id) { has_asked_to_read(@open, @inboxes, reader, id) }
    }
  }

  // Nobody else is sent back.
  claim every editor: Editor {
    is_waiting(self, editor) == is_waiting(old self, editor) or holds_up(old @open, group, editor)
  }

  unread = @unread_replacements(group)
  ids = unread.keys().sorted_by(id => id.word)
  for at, id in ids {
    invariant has_same_work(old @open, @open) and has_same_readings(old @open, @open)
    invariant @inboxes.has_all_of(old @inboxes)
    invariant every done in ids[..at] {
      every reader in unread[done] { has_asked_to_read(@open, @inboxes, reader, done) }
    }

    invariant every editor: Editor {
      is_waiting(self, editor) == is_waiting(old self, editor) or holds_up(old @open, group, editor)
    }

    prove every reader in unread[id] { must_read(old @open, group, reader, id) }
    ask_to_read(edit @open, edit @inboxes, id, unread[id])
  }

  proof sending_back_keeps_waiters_current(old @open, @open, @entries)
  prove if not unread.is_empty() {
    must_read(old @open, group, unread.entry_list()[0].value[0], unread.entry_list()[0].key)
      and not is_waiting(self, unread.entry_list()[0].value[0])
  }
}

fn ask_to_read(
  edit open: Map<Editor, Transaction>,
  edit inboxes: Inboxes,
  id: DraftId,
  readers: [Editor],
) {
  proved require live_draft(open, id) is not none
  claim has_same_work(old open, open) and has_same_readings(old open, open)
  claim inboxes.has_all_of(old inboxes)
  claim every reader in readers { has_asked_to_read(open, inboxes, reader, id) }
  claim every editor, work in open {
    work.is_waiting == (old open)[editor].is_waiting
      or readers.has(editor)
      or (editor == id.author and any reader in readers { not may_see(old open, reader, id) })
  }

  invited = open[id.author].drafts[id.word].invited
  for at, reader in readers {
    invariant has_same_work(old open, open) and has_same_readings(old open, open)
    invariant inboxes.has_all_of(old inboxes)
    invariant every editor, work in open {
      work.is_waiting == ((old open)[editor].is_waiting and not readers[..at].has(editor))
    }

    invariant every done in readers[..at] {
      open.has(done) and inboxes.holds(done, :must_read(id, invited.has(done)))
    }

    open[reader].is_waiting = false
    inboxes.post(reader, :must_read(id, invited.has(reader)))
  }

  uninvited = readers.filter(reader => not invited.has(reader))
  if not uninvited.is_empty() {
    open[id.author].is_waiting = false
    inboxes.post(id.author, :must_share(id.word, uninvited))
  }
}
