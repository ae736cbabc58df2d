const ana = TransactionName("ana")
const bruno = TransactionName("bruno")
const wasi = Headword("wasi")

// Ana has a draft of wasi, at revision 1.
fn with_draft() -> Engine {
  var engine = Engine.new()
  engine.apply(:act(ana, :begin))
  engine.apply(:act(ana, :write(wasi, "house")))
  engine
}

test "a draft becomes an entry only when its author has asked to commit" {
  var engine = with_draft()
  expect engine.apply(:commit(Set.of([ana]))) fails Refusal.not_ready
  expect engine.entries.is_empty()

  engine.apply(:act(ana, :ask_to_commit))
  engine.apply(:commit(Set.of([ana])))
  expect engine.entries[wasi] == Entry { text: "house", revision: 1, author: ana.editor() }
  expect engine.open.is_empty()
}

test "only a different text is a new revision" {
  var engine = with_draft()
  engine.apply(:act(ana, :write(wasi, "house")))
  expect engine.open[ana].drafts[wasi].revision == 1
  engine.apply(:act(ana, :write(wasi, "home")))
  expect engine.open[ana].drafts[wasi].revision == 2
}

test "drafts are final while their author waits" {
  var engine = with_draft()
  engine.apply(:act(ana, :ask_to_commit))
  action = each(Action.write(wasi, "home"), Action.withdraw(wasi))
  expect engine.apply(:act(ana, action)) fails Refusal.waiting

  engine.apply(:act(ana, :resume))
  engine.apply(:act(ana, action))
}

test "an aborted transaction leaves nothing" {
  var engine = with_draft()
  engine.apply(:act(ana, :abort))
  expect engine.open.is_empty() and engine.entries.is_empty()
  expect engine.apply(:act(ana, :write(wasi, "home"))) fails Refusal.not_open
}

const anas_draft = Source.draft(DraftId { author: ana.editor(), word: wasi, first_revision: 1 })

// Bruno has read Ana's draft, and asked to commit.
fn with_reader() -> Engine {
  var engine = with_draft()
  engine.apply(:act(ana, :share(wasi, bruno.editor())))
  engine.apply(:act(bruno, :begin))
  engine.apply(:act(bruno, :consult(anas_draft)))
  engine.apply(:act(bruno, :confirm(anas_draft, 1)))
  engine.apply(:act(bruno, :ask_to_commit))
  engine
}

test "a draft can't be read without an invitation" {
  var engine = with_draft()
  engine.apply(:act(bruno, :begin))
  expect engine.apply(:act(bruno, :consult(anas_draft))) fails Refusal.not_shared(_, _)
  engine.apply(:act(bruno, :confirm(anas_draft, 1)))
  expect engine.open[bruno].readings.is_empty()
}

test "a reader commits after the author, and not before" {
  var engine = with_reader()
  engine.apply(:act(ana, :ask_to_commit))
  expect engine.apply(:commit(Set.of([bruno]))) fails Refusal.not_ready
  engine.apply(:commit(Set.of([ana])))
  engine.apply(:commit(Set.of([bruno])))
}

test "a change or a withdrawal sends the reader back" {
  var engine = with_reader()
  engine.apply(:act(ana, each(Action.write(wasi, "home"), Action.withdraw(wasi), Action.abort)))
  expect not engine.open[bruno].is_waiting
  expect engine.inboxes.untold([bruno], Map())
    is [(_, :invited(_)), (_, :changed(_) | :withdrawn(_))]
  expect engine.apply(:act(bruno, :ask_to_commit)) fails Refusal.unreviewed(_)

  engine.apply(:act(bruno, :confirm(anas_draft, engine.revision_of(anas_draft))))
  engine.apply(:act(bruno, :ask_to_commit))
}

test "a review doesn't count if the draft changed again while it was being printed" {
  var engine = with_reader()
  engine.apply(:act(ana, :write(wasi, "home")))
  engine.apply(:act(ana, each(Action.write(wasi, "house"), Action.withdraw(wasi))))
  engine.apply(:act(bruno, :confirm(anas_draft, 2)))
  expect engine.apply(:act(bruno, :ask_to_commit)) fails Refusal.unreviewed(_)
}

test "a draft that's written again after its withdrawal isn't shared or depended on" {
  var engine = with_reader()
  engine.apply(:act(ana, :withdraw(wasi)))
  engine.apply(:act(ana, :write(wasi, "house")))
  expect engine.shared_draft(bruno, ana.editor(), wasi) fails Refusal.not_shared(_, _)
  expect engine.dependencies(engine.open[bruno]).is_empty()
  expect engine.unreviewed(engine.open[bruno]) == [anas_draft]
}

fn unsharing(colleagues: [Editor]) -> Change { :act(ana, :unshare(wasi, Set.of(colleagues))) }

test "an invitation is taken back with its notice, and the others stay" {
  var engine = with_draft()
  for colleague in ["bruno", "carla"] { engine.apply(:act(ana, :share(wasi, Editor(colleague)))) }
  engine.apply(unsharing(["bruno"]))
  expect engine.shared_draft(bruno, ana.editor(), wasi) fails Refusal.not_shared(_, _)
  expect engine.open[ana].drafts[wasi].invited.keys() == [Editor("carla")]
  expect engine.inboxes.untold([bruno, "carla"], Map()) is [(name, :invited(_))] and name == "carla"
}

test "no invitation is taken back unless all of them can be" {
  var engine = with_reader()
  before = copy engine
  expect engine.apply(unsharing(["bruno", "carla"])) fails Refusal.not_invited(wasi, ["carla"])
  expect engine.apply(unsharing(["bruno", "carla", "ana"])) fails Refusal.own_draft
  expect engine == before
}

test "a reader whose invitation is taken back still waits, and is sent back by a change" {
  var engine = with_reader()
  engine.apply(unsharing(["bruno"]))
  expect engine.open[bruno].is_waiting
  expect engine.apply(:commit(Set.of([bruno]))) fails Refusal.not_ready
  expect bytes.try_decode<Engine>(bytes.encode(engine)) == engine

  engine.apply(:act(ana, each(Action.write(wasi, "home"), Action.withdraw(wasi), Action.abort)))
  expect engine.inboxes.untold([bruno], Map()) is [(_, :changed(_) | :withdrawn(_))]
  expect engine.apply(:act(bruno, :ask_to_commit)) fails Refusal.unreviewed(_)
}

const later = TransactionName("ana/later")

test "an editor's draft is in one transaction, and can't be touched from another" {
  (holder, other) = each((ana, later), (later, ana))
  var engine = Engine.new()
  for name in [ana, later] { engine.apply(:act(name, :begin)) }
  engine.apply(:act(holder, :write(wasi, "house")))
  action = each(Action.write(wasi, "home"), Action.share(wasi, "bruno"), Action.withdraw(wasi))
  expect engine.apply(:act(other, action)) fails Refusal.held_elsewhere(wasi, holder)

  engine.apply(:act(holder, each(Action.withdraw(wasi), Action.abort)))
  expect engine.homes == Homes.new()
  engine.apply(:act(other, :write(wasi, "home")))
}

test "an editor reads their own draft from another transaction, which then depends on it" {
  var engine = with_draft()
  engine.apply(:act(later, :begin))
  expect engine.apply(:act(ana, :consult(anas_draft))) fails Refusal.own_draft
  engine.apply(:act(later, :consult(anas_draft)))
  expect engine.dependencies(engine.open[later]) == [ana]
}

test "a labeled transaction's draft is shared and finished under its editor's name" {
  var engine = Engine.new()
  for name in [later, bruno] { engine.apply(:act(name, :begin)) }
  engine.apply(:act(later, :write(wasi, "house")))
  engine.apply(:act(later, :share(wasi, "bruno")))
  engine.apply(:act(bruno, :consult(anas_draft)))
  expect engine.dependencies(engine.open[bruno]) == [later]

  engine.apply(:act(later, :ask_to_commit))
  engine.apply(:commit(Set.of([later])))
  expect engine.entries[wasi].author == "ana" and engine.homes == Homes.new()
}
