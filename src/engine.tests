const ana = Editor("ana")
const wasi = Headword("wasi")

// Ana has a draft of wasi, at revision 1.
fn with_draft() -> Engine {
  var engine = Engine.new()
  engine.apply(:act(ana, :begin))
  engine.apply(:act(ana, :write(wasi, "house")))
  engine
}

test "a draft becomes an entry only when its author has asked to commit" {
  var engine = with_draft()
  expect engine.apply(:commit(ana)) fails Refusal.not_waiting
  expect engine.entries.is_empty()

  engine.apply(:act(ana, :ask_to_commit))
  engine.apply(:commit(ana))
  expect engine.entries[wasi] == Entry { text: "house", revision: 1, author: ana }
  expect engine.open.is_empty()
}

test "only a different text is a new revision" {
  var engine = with_draft()
  engine.apply(:act(ana, :write(wasi, "house")))
  expect engine.open[ana].drafts[wasi].revision == 1
  engine.apply(:act(ana, :write(wasi, "home")))
  expect engine.open[ana].drafts[wasi].revision == 2
}

test "drafts are final while their author waits" {
  var engine = with_draft()
  engine.apply(:act(ana, :ask_to_commit))
  action = each(Action.write(wasi, "home"), Action.withdraw(wasi))
  expect engine.apply(:act(ana, action)) fails Refusal.waiting

  engine.apply(:act(ana, :resume))
  engine.apply(:act(ana, action))
}

test "an aborted transaction leaves nothing" {
  var engine = with_draft()
  engine.apply(:act(ana, :abort))
  expect engine.open.is_empty() and engine.entries.is_empty()
  expect engine.apply(:act(ana, :write(wasi, "home"))) fails Refusal.not_open
}
