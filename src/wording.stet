// Puts the engine's state and its refusals into words.
import ./engine { Engine, Refusal }
import ./names { Editor, Headword }

pub fn refusal(reason: Refusal) -> Text {
  match reason {
    :already_open => "you already have an open transaction"
    :not_open => "you have no open transaction, so begin one"
    :waiting => "you're waiting to commit, so resume first"
    :not_waiting => "you aren't waiting to commit"
    :no_draft(word) => "you have no draft of {word}"
  }
}

pub fn entry(state: Engine, word: Headword) -> Text {
  found = state.entries.get(word) else return "{word} has no finished entry"
  "{word} r{found.revision} by {found.author} = {found.text}"
}

pub fn entries(state: Engine) -> List<Text> {
  if state.entries.is_empty() { return ["no finished entries"] }
  state.entries.keys().sorted().map(word => entry(state, word))
}

pub fn status(state: Engine, editor: Editor) -> List<Text> {
  transaction = state.open.get(editor) else return ["no open transaction"]
  var lines: List<Text> = [if transaction.is_waiting { "waiting" } else { "editing" }]
  for word in transaction.drafts.keys().sorted() {
    draft = transaction.drafts[word]
    lines.push("draft {word} r{draft.revision} = {draft.text}")
  }

  lines
}
