// Puts the engine's state and its refusals into words.
import ./engine { Engine, Refusal }
import ./groups
import ./names { Editor, Headword, TransactionName }
import ./notices { Notice }
import ./transaction { DraftId, Source, Transaction, Version, no_revision }

pub fn refusal(reason: Refusal) -> Text {
  match reason {
    :already_open => "you already have an open transaction"
    :not_open => "you have no open transaction, so begin one"
    :waiting => "you're waiting to commit, so resume first"
    :not_waiting => "you aren't waiting to commit"
    :no_draft(word) => "you have no draft of {word}"
    :held_elsewhere(word, holder) => "your draft of {word} is in {holder}"
    :own_draft => "that's your own draft"
    :not_shared(author, word) => "{author} has no draft of {word} that's shared with you"
    :not_invited(word, colleagues) => "{word} isn't shared with {editors(colleagues)}"
    :unreviewed(sources) => "you have to review {listed(sources.map(source_name))}"
    :bad_destination(name) => "{name} isn't another transaction of yours"
    :destination_waiting(name) => "{name} has to resume first"
    :destination_unreviewed(name) => "{name} has to review first"
    :too_many_readings(word) => "you have too many readings to move {word}"
    :not_ready => "the group isn't ready to commit"
    :commit_blocked => "a move or withdrawal was refused, so check your drafts and ask again"
  }
}

pub fn notice(news: Notice) -> Text {
  match news {
    :invited(id) => "you're invited to read {source_name(:draft(id))}"
    :changed(id) => "{source_name(:draft(id))} has changed, so review it"
    :withdrawn(id) => "{source_name(:draft(id))} was withdrawn, so review your work"
    :replaced(word) => "{word} has a new finished entry, so review it"
    :rivaled(word, others) => {
      rivals = transactions(others)
      "sent back, as {word} is also drafted by {rivals} in your group, which can keep one"
    }
    :must_read(id, is_invited) => {
      remedy: Text = if is_invited { "read it" } else { "ask {id.author} to share it" }
      "sent back, as {source_name(:draft(id))} would replace what you read, so {remedy}"
    }
    :must_share(word, readers) => {
      "sent back, as {editors(readers)} must read your {word}, so share or withdraw it"
    }
    :committed([]) => "committed"
    :committed(others) => "committed together with {transactions(others)}"
  }
}

pub fn editors(names: [Editor]) -> Text { listed(names.map(name => "{name}")) }

pub fn transactions(names: [TransactionName]) -> Text { listed(names.map(name => "{name}")) }

// Returns "a", "a and b" or "a, b and c", in order.
fn listed(items: [Text]) -> Text {
  var rest = items.sorted()
  last = rest.pop() else panic("only a list with something in it is put into words")
  if rest.is_empty() { last } else { "{rest.join(", ")} and {last}" }
}

// Spells a source as a `read` request does.
pub fn source_name(source: Source) -> Text {
  match source {
    :entry(word) => "{word}"
    :draft(id) => "{id.word} @{id.author}"
  }
}

pub fn contents(state: Engine, source: Source) -> Text {
  match source {
    :entry(word) => entry(state, word)
    :draft(id) => {
      draft = state.draft(id) else return "the {source_name(source)} that you read is gone"
      "{source_name(source)} r{draft.revision} = {draft.text}"
    }
  }
}

pub fn withheld(id: DraftId) -> Text {
  "{source_name(:draft(id))} is no longer shared with you, so ask {id.author} to share it"
}

pub fn entry(state: Engine, word: Headword) -> Text {
  found = state.entries.get(word) else return "{word} has no finished entry"
  "{word} r{found.revision} by {found.author} = {found.text}"
}

pub fn entries(state: Engine) -> List<Text> {
  if state.entries.is_empty() { return ["no finished entries"] }
  state.entries.keys().sorted().map(word => entry(state, word))
}

pub fn history(state: Engine) -> List<Text> {
  if state.history.is_empty() { return ["no commits"] }
  var lines = List<Text>()
  for index, commit in state.history {
    for name in commit.members.keys().sorted() {
      summary = commit.members[name]
      work = "wrote {versions(summary.written)}; read {versions(summary.seen)}"
      lines.push("commit {index + 1}: {name} {work}")
    }
  }

  lines
}

fn versions(items: [Version]) -> Text {
  if items.is_empty() {
    "nothing"
  } else {
    listed(items.map(item => "{item.word} r{item.revision}"))
  }
}

pub fn all_groups(state: Engine) -> List<Text> {
  if state.open.is_empty() { return ["no open transactions"] }
  groups.all(state).map(group => {
    before = groups.predecessors(state, group)
    editing = group.keys().filter(member => not state.open[member].is_waiting)
    var line = "group of {transactions(group.keys())}"
    if not before.is_empty() { line.add("; after {transactions(before)}") }
    if not editing.is_empty() { line.add("; {transactions(editing)} still editing") }
    line
  })
}

// Whom the transaction waits for, and then which of its drafts they need shared.
pub fn waiting(state: Engine, name: TransactionName) -> List<Text> {
  awaited = groups.awaited(state, name)
  var stuck = Map<Headword, Set<Editor>>()
  for reader in awaited {
    for word in state.withheld_from(reader, name) {
      stuck.get_or_insert(word, Set()).add(reader.editor())
    }
  }

  var lines: List<Text> = ["waiting for {transactions(awaited)}"]
  for word in stuck.keys().sorted() {
    lines.push("{editors(stuck[word].keys())} can't review your {word} until you share it")
  }

  lines
}

pub fn status(state: Engine, name: TransactionName) -> List<Text> {
  var lines = own_status(state, name)
  others = state.siblings(name)
  if not others.is_empty() { lines.push("also open: {transactions(others)}") }
  lines
}

fn own_status(state: Engine, name: TransactionName) -> List<Text> {
  work = state.open.get(name) else return ["no open transaction"]
  var lines: List<Text> = if work.is_waiting { waiting(state, name) } else { ["editing"] }
  for word in work.drafts.keys().sorted() {
    draft = work.drafts[word]
    invited = draft.invited.keys().sorted().map(colleague => " @{colleague}").join("")
    lines.push("draft {word} r{draft.revision}{invited} = {draft.text}")
  }

  lines + work.sources().filter_map(source => reading(state, work, source)).sorted()
}

fn reading(state: Engine, work: Transaction, source: Source) -> Text? {
  name = source_name(source)
  seen = work.seen(source)
  if state.is_reviewed(work, source) {
    return if seen == no_revision { none } else { "read {name} r{seen}" }
  }

  before = if seen == no_revision { "not read" } else { "read r{seen}" }
  revision = state.revision_of(source)
  now = if revision == no_revision { "gone" } else { "r{revision}" }
  "to review {name}: {before}, now {now}"
}
