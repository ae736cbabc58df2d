// The dictionary and its open transactions. It uses no ports, and only `apply` changes it.
import bytes { Bytes }
import ./names { Editor, Headword }

// Revisions are numbered across the whole store, so a number never stands for two texts.
pub type Revision = Int where it >= 0

pub data Draft { text: Text, revision: Revision }
pub data Entry { text: Text, revision: Revision, author: Editor }

pub data Transaction {
  drafts: Map<Headword, Draft> = Map(),
  is_waiting: Bool = false,  // The editor has asked to commit, so these drafts are final.
}

pub type Engine {
  pub readonly entries: Map<Headword, Entry> = Map(),
  pub readonly open: Map<Editor, Transaction> = Map(),
  pub readonly last_revision: Revision = 0,
}

pub Engine is Bytes

pub type Action =
  | begin
  | write(Headword, Text)
  | withdraw(Headword)
  | ask_to_commit
  | resume
  | abort

pub type Change = act(Editor, Action) | commit(Editor)

pub type Refusal = already_open | not_open | waiting | not_waiting | no_draft(Headword)

pub fn Engine.new() -> Engine { Engine {} }

// A change that's refused leaves everything as it was.
pub fn Engine.apply(edit self, change: Change) {
  match change {
    :act(editor, action) => match action {
      :begin => @begin(editor)
      :write(word, text) => @write(editor, word, text)
      :withdraw(word) => @withdraw(editor, word)
      :ask_to_commit => @ask_to_commit(editor)
      :resume => @resume(editor)
      :abort => @abort(editor)
    }
    :commit(editor) => @commit(editor)
  }
}

pub fn Engine.transaction(self, editor: Editor) -> read Transaction {
  @open.get(editor) else fail Refusal.not_open
}

fn Engine.check_editable(self, editor: Editor) {
  if @transaction(editor).is_waiting { fail Refusal.waiting }
}

fn Engine.begin(edit self, editor: Editor) {
  if @open.has(editor) { fail Refusal.already_open }
  @open[editor] = Transaction {}
}

fn Engine.write(edit self, editor: Editor, word: Headword, text: Str) {
  @check_editable(editor)
  if @open[editor].drafts.get(word) is some(draft) and draft.text == text { return }
  @last_revision += 1
  @open[editor].drafts[word] = Draft { text, revision: @last_revision }
}

fn Engine.withdraw(edit self, editor: Editor, word: Headword) {
  @check_editable(editor)
  if not @open[editor].drafts.has(word) { fail Refusal.no_draft(word) }
  @open[editor].drafts.swap_remove(word)
}

fn Engine.ask_to_commit(edit self, editor: Editor) {
  edit transaction = @open.get(editor) else fail Refusal.not_open
  transaction.is_waiting = true
}

fn Engine.resume(edit self, editor: Editor) {
  if not @transaction(editor).is_waiting { fail Refusal.not_waiting }
  @open[editor].is_waiting = false
}

fn Engine.abort(edit self, editor: Editor) {
  if not @open.has(editor) { fail Refusal.not_open }
  @open.swap_remove(editor)
}

fn Engine.commit(edit self, editor: Editor) {
  if not @transaction(editor).is_waiting { fail Refusal.not_waiting }
  for word, draft in @open[editor].drafts {
    @entries[word] = Entry { text: draft.text, revision: draft.revision, author: editor }
  }

  @open.swap_remove(editor)
}
