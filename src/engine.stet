// The dictionary and its open transactions. It uses no ports, and only `apply` changes it.
import bytes { Bytes }
import ./names { Editor, Headword }
import ./transaction { Draft, Revision, Source, Transaction, no_revision }

pub data Entry { text: Text, revision: Revision, author: Editor }

pub type Engine {
  pub readonly entries: Map<Headword, Entry> = Map(),
  pub readonly open: Map<Editor, Transaction> = Map(),
  pub readonly last_revision: Revision = 0,
}

pub Engine is Bytes

pub type Action =
  | begin
  | write(Headword, Text)
  | withdraw(Headword)
  | consult(Source)            // The editor is about to be shown this.
  | confirm(Source, Revision)  // They have been shown it, at this revision.
  | ask_to_commit
  | resume
  | abort

pub type Change = act(Editor, Action) | commit(Editor)

pub type Refusal =
  | already_open
  | not_open
  | waiting
  | not_waiting
  | no_draft(Headword)
  | unreviewed(List<Source>)

pub fn Engine.new() -> Engine { Engine {} }

// A change that's refused leaves everything as it was.
pub fn Engine.apply(edit self, change: Change) {
  match change {
    :act(editor, action) => match action {
      :begin => @begin(editor)
      :write(word, text) => @write(editor, word, text)
      :withdraw(word) => @withdraw(editor, word)
      :consult(source) => @consult(editor, source)
      :confirm(source, revision) => @confirm(editor, source, revision)
      :ask_to_commit => @ask_to_commit(editor)
      :resume => @resume(editor)
      :abort => @abort(editor)
    }
    :commit(editor) => @commit(editor)
  }
}

pub fn Engine.transaction(self, editor: Editor) -> read Transaction {
  @open.get(editor) else fail Refusal.not_open
}

pub fn Engine.revision_of(self, source: Source) -> Revision {
  match source {
    :entry(word) => @entries.get(word)?.revision else no_revision
  }
}

// Whether the editor has seen the source as it now is.
pub fn Engine.is_reviewed(self, work: Transaction, source: Source) -> Bool {
  work.seen(source) == @revision_of(source)
}

pub fn Engine.unreviewed(self, work: Transaction) -> List<Source> {
  work.sources().filter(source => not @is_reviewed(work, source))
}

fn Engine.check_editable(self, editor: Editor) {
  if @transaction(editor).is_waiting { fail Refusal.waiting }
}

fn Engine.begin(edit self, editor: Editor) {
  if @open.has(editor) { fail Refusal.already_open }
  @open[editor] = Transaction {}
}

fn Engine.write(edit self, editor: Editor, word: Headword, text: Str) {
  @check_editable(editor)
  if @open[editor].drafts.get(word) is some(draft) and draft.text == text { return }
  @last_revision += 1
  @open[editor].drafts[word] = Draft { text, revision: @last_revision }
}

fn Engine.withdraw(edit self, editor: Editor, word: Headword) {
  @check_editable(editor)
  if not @open[editor].drafts.has(word) { fail Refusal.no_draft(word) }
  @open[editor].drafts.swap_remove(word)
}

// A read has two halves, so that a kill is safe on either side of the printing. This half is saved
// before the editor sees anything, and makes them rely on the source.
fn Engine.consult(edit self, editor: Editor, source: Source) {
  if @transaction(editor).readings.has(source) { return }
  @check_editable(editor)
  @open[editor].readings[source] = no_revision
}

// This half is saved after the printing, and is what counts as a review. Other runs may have moved
// on in between, so one that no longer applies is ignored.
fn Engine.confirm(edit self, editor: Editor, source: Source, revision: Revision) {
  work = @open.get(editor) else return
  if not work.relies_on(source) or @is_reviewed(work, source) { return }
  @open[editor].readings[source] = revision
}

fn Engine.ask_to_commit(edit self, editor: Editor) {
  unreviewed = @unreviewed(@transaction(editor))
  if not unreviewed.is_empty() { fail Refusal.unreviewed(unreviewed) }
  @open[editor].is_waiting = true
}

fn Engine.resume(edit self, editor: Editor) {
  if not @transaction(editor).is_waiting { fail Refusal.not_waiting }
  @open[editor].is_waiting = false
}

fn Engine.abort(edit self, editor: Editor) {
  if not @open.has(editor) { fail Refusal.not_open }
  @open.swap_remove(editor)
}

fn Engine.commit(edit self, editor: Editor) {
  if not @transaction(editor).is_waiting { fail Refusal.not_waiting }
  unreviewed = @unreviewed(@open[editor])
  if not unreviewed.is_empty() { fail Refusal.unreviewed(unreviewed) }
  for word, draft in @open[editor].drafts {
    @entries[word] = Entry { text: draft.text, revision: draft.revision, author: editor }
  }

  @open.swap_remove(editor)
}
