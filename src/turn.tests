// Plays sessions in memory, and checks them against the model or by what they print.
import random
import ./engine { Commit }
import ./testing/model { Model }
import ./testing/runs { Run }
import ./testing/sessions {
  Session, busy_steps, moving_steps, replacing_steps, tangled_steps, with_unsharing,
}
import ./testing/steps { Name, Person, Step, Word }
import ./names { Editor }

// ## What a script prints, and the state that it leaves, against the model

type Comparison {
  run: Run = Run {},
  model: Model = Model {},
  // and any that have been open
  names: Set<Name> = Set.of(Person.all.map(editor => Name { editor })),
}

fn real(who: Name) -> TransactionName { TransactionName(who.spelled()) }

fn lines_of(played: Turn) -> List<Text> { played.output.lines().map(line => copy line) }

fn readings_of(state: Engine, who: Person) -> Int {
  theirs = state.open.keys().filter(name => name.editor() == Editor(who.name))
  theirs.sum(name => state.open[name].readings.size)
}

fn Comparison.take_step(edit self, step: Step, text: Str) {
  commits_before = @run.workspace.state.history.size
  readings_before = readings_of(@run.workspace.state, step.who)
  played = @run.play_saving_receipts(step.line(text))
  is_accepted = @model.take_step(step, text)
  expect played.has_refusal == not is_accepted
  @names.extend(@model.desks.keys())
  if step.request is :move(_, _) {
    expect readings_of(@run.workspace.state, step.who) <= max(readings_before, @model.max_readings)
  }

  // Groups that are freed at once may commit in any order, so the model follows the engine's.
  commits = @run.workspace.state.history[commits_before..].map(commit => {
    @model.names().filter(who => commit.members.has(real(who)))
  })

  if is_accepted and step.request is :commit {
    endings = @model.endings(step.name(), commits)
    expect not endings.is_empty()
    @model = endings.first_where(ending => @has_notices_of(ending)) else endings[0]
  } else {
    expect commits.is_empty()
  }

  expect @model.ready_groups().is_empty()  // Nobody waits for nothing.

  // The order of a reply's lines is left to the examples.
  replies = @model.replies.map(reply => "{step.name().spelled()}: {reply}")
  expect lines_of(played).sorted() == (@model.news + replies).sorted()
  @compare()
  @compare_listings()
}

fn Comparison.notices(self, who: Name) -> List<Text> {
  letters = @run.workspace.state.inboxes.untold([real(who)], Map())
  letters.map(letter => wording.notice(letter.1)).sorted()
}

fn Comparison.has_notices_of(self, ending: Model) -> Bool {
  @names.all(who => @notices(who) == ending.notices(who).sorted())
}

fn Comparison.compare(self) {
  state = @run.workspace.state

  // What each transaction would be told if it asked now.
  for who in @names {
    expect @notices(who) == @model.notices(who).sorted()
    expect wording.status(state, real(who)).sorted() == @model.status(who).sorted()
  }

  expect state.open.size == @model.desks.size
  for who, _ in @model.desks {
    work = state.open[real(who)]
    expect state.unreviewed(work).size == @model.to_review(who).size
    expect Set.of(state.dependencies(work)) == Set.of(@model.dependencies(who).map(real))
  }
}

fn Comparison.compare_listings(edit self) {
  expect lines_of(@run.play_saving_receipts("entries")) == @model.entry_lines()

  listing = lines_of(@run.play_saving_receipts("groups"))
  line_of = Map.of(@model.desks.keys(), who => (who, @model.group_line(who)))
  expected = Set.of(line_of.values()).keys().sorted()
  expect listing.sorted() == if expected.is_empty() { ["no open transactions"] } else { expected }

  // No group is listed before one that it depends on.
  for who, _ in @model.desks {
    for holder in @model.dependencies(who) {
      expect (listing.find(line_of[holder]) else 0) <= (listing.find(line_of[who]) else 0)
    }
  }
}

// Compares each step, and then the history. Returns the model as the steps leave it.
fn check_steps(steps: [Step], take comparison: Comparison = Comparison {}) -> Model {
  // With few texts, a draft is sometimes changed back, or written unchanged.
  for at, step in steps { comparison.take_step(step, "text {at % 7}") }
  history = comparison.model.history
  expect lines_of(comparison.run.play_saving_receipts("history"))
    == if history.is_empty() { ["no commits"] } else { history }
  comparison.model
}

fn plain(step: Step) -> Step { Step { ..step, label: :plain } }

test "any steps agree with the model" (seed: u32, steps: List<Step>) {
  _ = check_steps(busy_steps(seed, 30) + steps.map(step => plain(step).among_four()))
}

test "any steps by eight editors agree with the model" (seed: u32, steps: List<Step>) {
  _ = check_steps(tangled_steps(seed, 2) + steps.map(plain))
}

test "a long session agrees with the model, whether it's busy or tangled" {
  set_time_limit(120s)
  model = check_steps(if each(false, true) { tangled_steps(1, 500) } else { busy_steps(1, 15_000) })
  expect model.circle_count > 50 and model.rivalry_count > 10
}

test "circles that replace what their members read agree with the model" (seed: u32) {
  _ = check_steps(replacing_steps(seed, 2))
}

test "a long session of replacements agrees with the model, as circles are sent back and commit" {
  model = check_steps(replacing_steps(1, 100))
  expect model.unread_count > 50 and model.circle_count > 10
}

test "any steps in several transactions each agree with the model" (seed: u32, steps: List<Step>) {
  _ = check_steps(moving_steps(seed, 25) + steps.map(step => step.among_four()))
}

test "a long session of moves agrees with the model, with every way that a circle can end" {
  set_time_limit(120s)
  model = check_steps(moving_steps(1, 3_000))
  expect model.move_count > 200 and model.circle_count > 20
  expect model.rivalry_count > 5 and model.unread_count > 5
}

type SmallLimit = Int where 0 <= it <= 12

fn limited_to(limit: SmallLimit) -> Comparison {
  Comparison {
    run: Run { workspace: Workspace.new(max_readings: limit) },
    model: Model { max_readings: limit },
  }
}

test "no move takes its editor's readings over the limit, and no other is refused for it" (
  seed: u32,
  limit: SmallLimit,
  steps: List<Step>,
) {
  _ = check_steps(moving_steps(seed, 40) + steps.map(step => step.among_four()), limited_to(limit))
}

test "moves keep to the limit on readings in a long session that often reaches it" {
  set_time_limit(120s)
  expect check_steps(moving_steps(1, 1_500), limited_to(each(3, 6))).over_limit_count > 10
}

test "sessions in which invitations are taken back agree with the model" (
  seed: u32,
  kind: Session,
) {
  _ = check_steps(with_unsharing(seed, kind.steps(seed, 1)))
}

test "a long session of unsharing agrees with the model, with withheld drafts and circles" {
  set_time_limit(120s)
  model = check_steps(with_unsharing(1, each(Session.busy, Session.moving).steps(1, 150)))
  expect model.unshare_count > 100 and model.withheld_count > 20 and model.circle_count > 3
}

// ## Private texts

// The texts that the editor may know: their own, finished ones, and those of drafts while they're
// invited to them. Each step that writes is given its own position as its text.
fn texts_open_to(who: Person, steps: [Step]) -> Set<Text> {
  var comparison = Comparison {}, texts = Set<Text>()
  for at, step in steps {
    comparison.take_step(step, "{at}")
    texts.extend(comparison.model.entries.map((_, page) => page.text))
    for author, desk in comparison.model.desks {
      for word, page in desk.drafts {
        if author.editor == who or desk.invitations.has((word, who)) { texts.add(page.text) }
      }
    }
  }

  texts
}

// All that the editor would be told if they asked for everything in a new run. Their commit comes
// last, as it may finish other people's drafts.
fn snoop(take run: Run, who: Person) -> List<Text> {
  words = Word.all[..4]
  reads = Person.all[..4].flat_map(author => words.map(word => "read {word.name} @{author.name}"))
  first: List<Text> = ["begin", "status", "review", "resume"]
  requests = (first + reads + ["status", "commit"]).map(request => "{who.name}: {request}")
  listings = words.map(word => "show {word.name}") + ["entries", "groups", "history"]
  run.restart()
  (listings + requests).flat_map(line => lines_of(run.play_saving_receipts(line)))
}

test "nothing that an editor is told depends on a text that they weren't invited to" (
  seed: u32,
  person: Person,
  has_moves: Bool,
  has_unsharing: Bool,
) {
  who = person.folded()
  session = if has_moves { moving_steps(seed, 15) } else { busy_steps(seed, 40) }
  steps = if has_unsharing { with_unsharing(seed, session) } else { session }
  known = texts_open_to(who, steps)
  var one = Run {}, other = Run {}
  for at, step in steps {
    other_text: Text = if known.has("{at}") { "{at}" } else { "secret {999 - at}" }
    first = one.play_saving_receipts(step.line("{at}"))
    second = other.play_saving_receipts(step.line(other_text))
    if step.who == who { expect first.output == second.output }
    expect snoop(one, who) == snoop(other, who)
  }
}

// ## Going by what was printed

// What editors have seen, going only by the lines that were printed.
type Audit {
  // the last version shown of each, by its name
  drafts: Map<(TransactionName, Text), Text> = Map(),
  // the headwords that their transaction has looked up
  entries: Set<(TransactionName, Text)> = Set(),
  // each "HEADWORD rN" that they've ever been shown
  versions: Set<(TransactionName, Text)> = Set(),
  finished: Map<Text, Text> = Map(),  // the version of each finished entry
  committed: Set<Text> = Set(),       // each "HEADWORD rN" that has been one
}

fn Audit.see(edit self, line: Str) {
  (name, reply) = line.cut(':')
  who = TransactionName(copy name)
  match (reply else "").words().list() {
    ["began"] => {
      @drafts.retain((key, _) => key.0 != who)
      @entries.retain(key => key.0 != who)
    }
    ["moved", _, "to", to] => @carry_over(who, TransactionName(copy to))
    ["the", word, author, ..] => _ = @drafts.swap_remove((who, "{word} {author}"))
    [word, "has", "no", "finished", "entry"] => _ = @entries.add((who, copy word))
    [word, revision, "by", ..] => {
      @entries.add((who, copy word))
      @versions.add((who, "{word} {revision}"))
    }
    [word, author, revision, "=", ..] if author.starts_with("@") => {
      @drafts[(who, "{word} {author}")] = "{word} {revision}"
      @versions.add((who, "{word} {revision}"))
    }
    else => {}
  }
}

// A moved draft may rest on all that its transaction was shown. Only colleagues' drafts are
// followed from here on, since an editor's own may come to be in the same transaction.
fn Audit.carry_over(edit self, from: TransactionName, to: TransactionName) {
  for (who, name), version in copy @drafts {
    if who == from and not @committed.has(version) { @drafts[(to, name)] = version }
  }

  @drafts.retain((key, _) => key.0 != to or not key.1.ends_with("@{to.editor()}"))
  @entries.extend(@entries.keys().filter(key => key.0 == from).map(key => (to, key.1)))
  @versions.extend(@versions.keys().filter(key => key.0 == from).map(key => (to, key.1)))
}

fn Audit.check(edit self, commit: Commit) {
  for author, summary in commit.members {
    for version in summary.written {
      written = "{version.word} r{version.revision}"
      if @finished.put("{version.word}", written) is some(replaced) {
        expect @versions.has((author, replaced))
      }

      for reader, _ in commit.members {
        if reader != author and @entries.has((reader, "{version.word}")) {
          expect @versions.has((reader, written))
        }
      }

      @committed.add(written)
    }
  }

  for (reader, _), seen in @drafts {
    if commit.members.has(reader) { expect @committed.has(seen) }
  }
}

// Other runs take their turns between a reply and its receipts, and a kill may lose both.
test "with late and lost replies, nobody commits on a text that they haven't seen" (
  seed: u32,
  kind: Session,
  has_unsharing: Bool,
) {
  session = kind.steps(seed, 5)
  steps = if has_unsharing { with_unsharing(seed, session) } else { session }
  var run = Run {}, audit = Audit {}, late = List<List<Change>>()
  var rng = random.new(seed)
  for at, step in steps {
    var receipts = List<Change>()
    while not late.is_empty() and rng.below(3) > 0 { receipts += late.remove(rng.below(late.size)) }

    if step.request is :move(_, to) and not run.workspace.state.open.has(real(to)) {
      audit.see("{to.spelled()}: began")
    }

    commits_before = run.workspace.state.history.size
    run.restart()
    played = run.play_leaving_receipts(step.line("text {at}"), late_receipts: receipts)
    for commit in run.workspace.state.history[commits_before..] { audit.check(commit) }

    // Whatever is about to be printed is already on record, so no kill can lose the reading.
    for receipt in played.receipts {
      if receipt is :act(reader, :confirm(source, _)) {
        expect run.workspace.state.open[reader].readings.has(source)
      }
    }

    if step.request is not :begin | :move(_, _) and rng.below(8) == 0 { continue }
    for line in lines_of(played) { audit.see(line) }
    late.push(played.receipts)
  }
}

test "once an invitation is taken back, the draft isn't printed for that colleague" (
  seed: u32,
  kind: Session,
) {
  var run = Run {}, rng = random.new(seed)
  var barred = Set<(Person, Text)>()  // with the draft's name
  for step in with_unsharing(seed, kind.steps(seed, 5)) {
    run.restart()
    played = run.play_leaving_receipts(step.line("text"))
    if rng.below(4) > 0 { run.save_receipts(played.receipts) }
    for (who, name) in barred {
      if who == step.who { expect not played.output.contains(": {name} r") }
    }

    if played.has_refusal { continue }
    match step.request {
      :share(word, who) => _ = barred.swap_remove((who, "{word.name} @{step.who.name}"))
      :unshare(word, one, other) => {
        barred.extend([one, other].map(who => (who, "{word.name} @{step.who.name}")))
      }
      else => {}
    }
  }
}

// The names in "a", "a and b" or "a, b and c".
fn names_in(list: Str) -> List<Text> {
  list.replace(" and ", " ").replace(",", "").words().map(name => copy name)
}

// Goes by what's printed. The lines after a `waiting for` have to ask for just the drafts that the
// reviews of those who are listed would ask for. Returns how many they are.
fn check_asked_to_share(workspace: Workspace, who: TransactionName, played: Turn) -> Int {
  replies = lines_of(played).filter_map(line => line.strip_prefix("{who}: ").map(rest => copy rest))
  at = replies.find_where(reply => reply.starts_with("waiting for ")) else return 0
  var expected = List<Text>()
  for word in workspace.state.open[who].drafts.keys().sorted() {
    stuck = names_in(replies[at].trim_prefix("waiting for ")).filter(reader => {
      var trial = Run { workspace }
      trial.play_saving_receipts("{reader}: review").output
        .contains(": {word} @{who.editor()} is no longer")
    })

    if stuck.is_empty() { continue }
    editors = Set.of(stuck.map(reader => TransactionName(reader).editor())).keys()
    expected.push("{wording.editors(editors)} can't review your {word} until you share it")
  }

  expect replies[at + 1..].first_items(expected.size) == expected
  expect replies.count(reply => reply.contains("can't review")) == expected.size
  expected.size
}

// Some receipts are lost, so some reads were never printed.
fn check_waiting(seed: u32, steps: [Step]) -> Int {
  var run = Run {}, rng = random.new(seed), count = 0
  for at, step in steps {
    run.restart()
    played = run.play_leaving_receipts(step.line("text {at}"))
    count += check_asked_to_share(run.workspace, real(step.name()), played)
    if rng.below(8) > 0 { run.save_receipts(played.receipts) }
  }

  count
}

test "whoever is told whom they wait for is told which of their drafts those need shared" (
  seed: u32,
  kind: Session,
) {
  _ = check_waiting(seed, with_unsharing(seed, kind.steps(seed, 3)))
}

test "in a long session, those who wait are often told of drafts to share, and of the right ones" {
  set_time_limit(120s)
  expect check_waiting(1, with_unsharing(1, each(Session.busy, Session.moving).steps(1, 100))) > 10
}

// ## Examples of receipts that come late or never

test "an entry that a review showed counts as read, though a kill lost the receipt" {
  var run = Run {}
  setup = """
    carla: begin
    carla: write unu = water
    carla: commit
    bruno: begin
    bruno: read unu
    bruno: write unu = dew
    bruno: write para = rain
    bruno: share para @ana
    ana: begin
    ana: write unu = water, in Cusco
    """
  _ = run.play_saving_receipts(setup)
  expect run.play_leaving_receipts("ana: review").output == "ana: unu r1 by carla = water\n"

  rest = """
    ana: withdraw unu
    ana: write yaku = water; same as unu
    ana: share yaku @bruno
    ana: read para @bruno
    bruno: read yaku @ana
    ana: review
    ana: commit
    """
  _ = run.play_saving_receipts(rest)
  expect run.play_saving_receipts("bruno: commit").output
    == "bruno: sent back, as ana must read your unu, so share or withdraw it\n"
}

test "a read counts, though the draft is moved while it's being printed" {
  var run = Run {}
  setup = "bruno: begin\nbruno: write inti = sun\nbruno: share inti @ana\nana: begin"
  _ = run.play_saving_receipts(setup)
  reading = run.play_leaving_receipts("ana: read inti @bruno")
  _ = run.play_saving_receipts("bruno: move inti @bruno/later")
  expect run.play_leaving_receipts("ana: commit", late_receipts: reading.receipts).output
    == "ana: waiting for bruno/later\n"
}

test "a read that's under way as its invitation is taken back counts only if it was printed" {
  var run = Run {}
  setup = "bruno: begin\nbruno: write inti = sun\nbruno: share inti @ana\nana: begin"
  _ = run.play_saving_receipts(setup)
  reading = run.play_leaving_receipts("ana: read inti @bruno")
  _ = run.play_saving_receipts("bruno: unshare inti @ana")
  expect run.play_saving_receipts("ana: review").output
    == "ana: inti @bruno is no longer shared with you, so ask bruno to share it\n"
  expect run.play_leaving_receipts("ana: commit", late_receipts: reading.receipts).output
    == "ana: waiting for bruno\n"
}

test "a late receipt for an invitation's notice doesn't clear that of a new one" {
  var run = Run {}
  setup = "bruno: begin\nbruno: write inti = sun\nbruno: share inti @ana"
  _ = run.play_saving_receipts(setup)
  first = run.play_leaving_receipts("ana: status")
  for verb in ["unshare", "share"] { _ = run.play_saving_receipts("bruno: {verb} inti @ana") }
  expect run.play_leaving_receipts("ana: begin", late_receipts: first.receipts).output
    == "ana: notice: you're invited to read inti @bruno\nana: began\n"
}
