import sim
import system { FakeDisk }
import tasks
import ./commit_blocks { CommitBlocks }
import ./names { TransactionName }
import ./testing/old_stores { old_file }
import ./testing/runs { one_turn }
import ./testing/sessions { busy_steps }
import ./testing/steps { Step }
import ./turn { Turn }

with Fs, Disk, FileInfo, FileControl = FakeDisk.new()

fn state_in(build: Int, file_name: Str) -> Engine {
  journal = old_file(build, file_name)
  Fs.files["{file_name}/journal"] = journal
  var store = Store.open("./{file_name}")
  store.take_turn((edit _) => {})
  expect Fs.files["{file_name}/journal"] == journal
  expect (store.end == store.snapshot_end) == file_name.ends_with(".snapshot")
  store.workspace.state
}

// The journal is replayed through the engine's present rules, so a change to a rule could alter or
// refuse saved work.
test "an earlier build's records replay to the state that it had made of them" {
  (build, name, commits) = each(
    (1, "cases", 4),
    (1, "busy", 4),
    (2, "cases", 3),
    (2, "busy", 4),
    (3, "cases", 3),
    (3, "busy", 4),
    (3, "moves", 2),
    (4, "cases", 3),
    (4, "busy", 4),
    (4, "moves", 2),
    (4, "unsharing", 0),
  )
  replayed = state_in(build, "{name}.journal")
  expect replayed == state_in(build, "{name}.snapshot")
  expect replayed.history.size >= commits and not replayed.open.is_empty()
}

// These play lines as a `Run` does, but through the journal, and keep no commit blocks.
fn Store.play_leaving_receipts(edit self, line: Str, late_receipts: [Change] = []) -> Turn {
  var played = Turn.new(), blocks = CommitBlocks.new()
  @take_turn((edit workspace) => {
    played = one_turn(edit workspace, late_receipts, line, edit blocks)
  })

  played
}

fn Store.play_saving_receipts(edit self, lines: Str) {
  for line in lines.lines() { @save_receipts(@play_leaving_receipts(line).receipts) }
}

fn Store.save_receipts(edit self, receipts: [Change]) { _ = @play_leaving_receipts("", receipts) }

test "a review doesn't count for another text that has its number in a restored journal" {
  var ana = Store.open("store"), bruno = Store.open("store")
  ana.play_saving_receipts("ana: begin\nana: write wasi = hut\nana: share wasi @bruno")
  bruno.play_saving_receipts("bruno: begin\nbruno: read wasi @ana")
  backup = copy Fs.files["store/journal"]
  ana.play_saving_receipts("ana: write wasi = house")
  review = bruno.play_leaving_receipts("bruno: review")
  expect review.output.ends_with("bruno: wasi @ana r2 = house\n")

  Fs.files["store/journal"] = backup
  var later = Store.open("store")
  later.play_saving_receipts("ana: write wasi = never shown")
  bruno.save_receipts(review.receipts) catch _ {}
  expect later.play_leaving_receipts("bruno: commit").output
    .ends_with("you have to review wasi @ana\n")
}

// Plays the steps, with texts that begin with `label`, and now and then compacts the journal.
fn Store.play_steps(edit self, steps: [Step], label: Str) {
  for at, step in steps {
    @play_saving_receipts(step.line("{label} {at}"))
    if Sim.below(20) == 1 { @compact("{@folder}/journal") }
  }
}

// The drafts and finished entries that a run could show, by their revisions.
fn texts_in(state: Engine) -> Map<Int, Text> {
  var texts = Map<Int, Text>()
  for _, entry in state.entries { texts[entry.revision] = entry.text }
  for _, work in state.open {
    for _, draft in work.drafts { texts[draft.revision] = draft.text }
  }

  texts
}

type Fate = kept | removed | restored

test "whatever becomes of the journal, a run sees no commit undone and no number reused" (
  seed: u32,
  fate: Fate,
) {
  steps = busy_steps(seed, 30)
  (backed_up, paused) = (Sim.below(steps.size / 2), steps.size / 2)
  var first = Store.open("store"), second = Store.open("store")
  first.play_saving_receipts("groups")
  first.play_steps(steps[..backed_up], "early")
  backup = copy Fs.files["store/journal"]
  first.play_steps(steps[backed_up..paused], "first")
  seen = copy first.workspace.state

  if fate is :removed { io.remove("store/journal") }
  if fate is :restored { Fs.files["store/journal"] = backup }
  resumed = if fate is :kept { paused } else { backed_up }
  second.play_steps(steps[resumed..resumed + Sim.below(steps.size - resumed)], "second")

  first.play_saving_receipts("groups") catch _ {
    expect fate is not :kept
    return
  }

  now = first.workspace.state
  expect now.last_revision >= seen.last_revision
  expect now.history.first_items(seen.history.size) == seen.history
  for revision, text in texts_in(now) {
    if revision <= seen.last_revision { expect texts_in(seen).get(revision) == text }
  }
}

test "an open run finds the spellings that an earlier build saves meanwhile" {
  var new_build = Store.open("store"), old_build = Store.open("store")
  new_build.play_saving_receipts("ana: begin\nshow t´anta")
  (ana, word) = (TransactionName("ana"), Headword("t´anta"))
  old_build.take_turn((edit workspace) => {
    workspace.apply(:act(ana, :write(word, "bread")))
    workspace.apply(:act(ana, :share(word, Editor("tʼika"))))
  })

  if each(false, true) { old_build.compact("store/journal") }
  new_build.play_saving_receipts("tʼika: begin")
  expect new_build.play_leaving_receipts("tʼika: read t´anta @ana").output
    == "tʼika: t´anta @ana r1 = bread\n"
}

test "an open run carries on after a draft is moved and the journal is compacted" {
  var ana = Store.open("store"), bruno = Store.open("store")
  bruno.play_saving_receipts("bruno: begin\nbruno: write inti = sun\nbruno: share inti @ana")
  ana.play_saving_receipts("ana: begin\nana: read inti @bruno")
  bruno.play_saving_receipts("bruno: move inti @bruno/later")
  bruno.compact("store/journal")
  expect ana.play_leaving_receipts("ana: commit").output == "ana: waiting for bruno/later\n"
}

test "an open run shows no more of a draft once another has taken back the invitation" {
  var ana = Store.open("store"), bruno = Store.open("store")
  bruno.play_saving_receipts("bruno: begin\nbruno: write inti = sun\nbruno: share inti @ana")
  ana.play_saving_receipts("ana: begin\nana: read inti @bruno")
  bruno.play_saving_receipts("bruno: unshare inti @ana")
  if each(false, true) { bruno.compact("store/journal") }
  expect ana.play_leaving_receipts("ana: read inti @bruno").output
    == "ana: refused: bruno has no draft of inti that's shared with you\n"
  expect ana.play_leaving_receipts("ana: commit").output == "ana: waiting for bruno\n"
}

test "the readings that another run adds count toward the limit, and its moves are replayed" {
  var one = Store.open("store"), other = Store.open("store")
  one.play_saving_receipts(
    "ana: begin\nana: read unu\nana: write a = text\nana: write b = text\nana: write c = text"
  )
  one.workspace = Workspace.new(one.workspace.state, max_readings: 3)
  one.play_saving_receipts("ana: move a @ana/a")
  other.play_saving_receipts(
    each("ana: read para", "ana: move c @ana/c", "ana: read para\nana: move c @ana/c")
  )
  expect one.play_leaving_receipts("ana: move b @ana/b").output
    == "ana: refused: you have too many readings to move b\n"
}

// Ana has read 1,000 entries. As earlier builds did, this moves her drafts without any limit, each
// to a transaction of its own.
fn Store.move_many(edit self, count: Int) {
  ana = TransactionName("ana")
  @take_turn((edit workspace) => {
    workspace.apply(:act(ana, :begin))
    for n in 0..1_000 {
      workspace.apply(:act(ana, :consult(:entry(Headword("r{n}")))))
    }

    for n in 0..count {
      workspace.apply(:act(ana, :write(Headword("w{n}"), "text")))
      workspace.apply(:act(ana, :move(Headword("w{n}"), TransactionName("ana/t{n}"))))
    }
  })
}

test "a store that's over the limit opens, and allows a move that adds no reading" {
  var old_build = Store.open("store"), new_build = Store.open("store")
  new_build.play_saving_receipts("groups")
  old_build.move_many(1_001)
  expect old_build.end > old_build.snapshot_end  // The moves have to be replayed.
  expect new_build.play_leaving_receipts("ana/t0: move w0 @ana/new").output
    == "ana/t0: refused: you have too many readings to move w0\n"
  expect new_build.play_leaving_receipts("ana/t0: move w0 @ana/t1").output
    == "ana/t0: moved w0 to ana/t1\n"
}

type Milliseconds = Int where 0 <= it <= 3_000

test "however long its turns take, a run leaves under a second's work to be replayed" (
  delays: List<Milliseconds>,
) {
  var store = Store.open("store"), unreplayed = 0
  for at, delay in delays {
    store.take_turn((edit workspace) => {
      workspace.apply(:act(TransactionName("e{at}"), :begin))
      _ = tasks.sleep(Duration.from_ms(delay))
    })

    var later = Store.open("store")
    later.take_turn((edit _) => {})
    expect later.workspace.state == store.workspace.state
    unreplayed = if later.end == later.snapshot_end { 0 } else { unreplayed + delay }
    expect unreplayed < 1_000
  }
}

test "a store that has lost most of its readings is no longer opened with them" {
  var store = Store.open("store")
  store.move_many(700)
  store.compact("store/journal")
  full_size = Fs.files["store/journal"].size
  if each(false, true) { store = Store.open("store") }
  for n in 1..700 { store.play_saving_receipts("ana/t{n}: abort") }
  expect Fs.files["store/journal"].size < full_size / 2
}
