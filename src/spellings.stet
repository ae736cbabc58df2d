// Works out which editors and headwords a command means. Their spellings are merged, unless an
// earlier build saved work under the very one that was typed.
import ./engine { Engine }
import ./names { Editor, Headword, TransactionName }
import ./script { Command, Mistake, Request }

// Saves going through every open transaction for each command. No command brings an unmerged
// spelling into use, so only those that were in use at first have to be looked for. Use a new one
// after anything else has changed the engine.
pub type Spellings {
  has_scanned: Bool = false,
  words: Set<Headword> = Set(),
  editors: Set<Editor> = Set(),
}

pub fn Spellings.new() -> Spellings { Spellings {} }

// Fails if a headword has nothing left once it's merged.
pub fn Spellings.resolve(edit self, state: Engine, typed: Command) -> Command {
  match typed {
    :request(name, request) => :request(@transaction(state, name), @request(state, request))
    :show(word) => :show(@headword(state, word))
    :entries | :groups | :history => typed
  }
}

fn Spellings.request(edit self, state: Engine, typed: Request) -> Request {
  match typed {
    :write(word, text) => :write(@headword(state, word), text)
    :share(word, colleagues) => {
      :share(@headword(state, word), colleagues.map(name => @editor(state, name)))
    }
    :unshare(word, colleagues) => {
      :unshare(@headword(state, word), colleagues.map(name => @editor(state, name)))
    }
    :withdraw(word) => :withdraw(@headword(state, word))
    :move(word, to) => :move(@headword(state, word), @transaction(state, to))
    :read_entry(word) => :read_entry(@headword(state, word))
    :read_draft(word, author) => :read_draft(@headword(state, word), @editor(state, author))
    :begin | :review | :commit | :resume | :abort | :status => typed
  }
}

fn Spellings.headword(edit self, state: Engine, typed: Headword) -> Headword {
  merged = names.merge_headword(typed)
  if merged == typed or state.entries.has(typed) { return typed }
  @scan_once(state)
  if @words.has(typed) and state.open.any((_, work) => work.drafts.has(typed)) { return typed }
  @words.swap_remove(typed)
  merged else fail Mistake.bad_headword
}

fn Spellings.transaction(edit self, state: Engine, typed: TransactionName) -> TransactionName {
  typed.merged_for(@editor(state, typed.editor()))
}

fn Spellings.editor(edit self, state: Engine, typed: Editor) -> Editor {
  merged = names.merge_editor(typed)
  if merged == typed or state.has_open(typed) { return typed }
  @scan_once(state)
  if @editors.has(typed) and has_invitation(state, typed) { return typed }
  @editors.swap_remove(typed)
  merged
}

fn has_invitation(state: Engine, editor: Editor) -> Bool {
  state.open.any((_, work) => work.drafts.any((_, draft) => draft.invited.has(editor)))
}

fn Spellings.scan_once(edit self, state: Engine) {
  if @has_scanned { return }
  @has_scanned = true
  for name, work in state.open {
    @editors.add(name.editor())  // They may be invited before their transaction ends.
    for word, draft in work.drafts {
      @words.add(word)
      @editors.add_all(draft.invited)
    }
  }
}
