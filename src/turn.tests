// Compares the engine, as a script drives it, with the model.
import ./model { Model, Person, Step, Word, busy_steps }
import ./names { Headword }

type Comparison {
  workspace: Workspace = Workspace.new(),
  model: Model = Model {},
  step_count: Int = 0,
  circle_count: Int = 0,
  rivalry_count: Int = 0,
}

fn Comparison.take_step(edit self, step: Step) {
  @step_count += 1
  text = "text {@step_count}"
  commits_before = @workspace.state.history.size
  was_outdated = @model.desks.keys().filter(who => @model.must_review(who))

  var commands = Deque<Command>(), first = Turn.new(), second = Turn.new()
  commands.push_back(script.parse(step.line(text)) else panic("a step is a command"))
  first.run(edit @workspace, [], edit commands)
  second.run(edit @workspace, first.receipts, edit commands)
  expect first.has_refusal == not @model.take_step(step, text)

  // Groups that are freed at once may commit in any order, so the model follows the engine's.
  for commit in copy @workspace.state.history[commits_before..] {
    @send_back_rivals()
    group = Person.all.filter(who => commit.members.has(Editor(who.name)))
    expect @model.ready_groups().has(group) and @model.rivals(group).is_empty()
    @model.commit(group)
    if group.size > 1 { @circle_count += 1 }
  }

  @send_back_rivals()
  expect @model.ready_groups().is_empty()  // Nobody waits for nothing.
  @compare()

  for who, _ in @model.desks {
    if who != step.who and @model.must_review(who) and not was_outdated.has(who) {
      told = @workspace.state.inboxes.after(Editor(who.name), 0)
      expect told.any(notice => notice is :changed(_) | :withdrawn(_) | :replaced(_))
    }
  }
}

fn Comparison.send_back_rivals(edit self) {
  for group in @model.ready_groups() {
    rivals = @model.rivals(group)
    if rivals.is_empty() { continue }
    expect rivals.all(who => @workspace.state.open.has(Editor(who.name)))
    if rivals.any(who => @workspace.state.open[Editor(who.name)].is_waiting) { continue }
    for who in rivals { @model.desks[who].is_waiting = false }
    @rivalry_count += 1
  }
}

fn Comparison.compare(self) {
  state = @workspace.state
  for word in Word.all {
    expect state.entries.get(Headword(word.name))?.text == @model.entries.get(word)
  }

  expect state.open.size == @model.desks.size
  for who, desk in @model.desks {
    work = state.open[Editor(who.name)]
    expect work.is_waiting == desk.is_waiting
    expect state.unreviewed(work).is_empty() == not @model.must_review(who)
    expect Set.of(state.dependencies(work))
      == Set.of(desk.seen_drafts.map((key, _) => Editor(key.1.name)))
    for word in Word.all {
      expect work.drafts.get(Headword(word.name))?.text == desk.drafts.get(word)
    }

    if desk.is_waiting {
      expect not groups.awaited(state, Editor(who.name)).is_empty()
    }
  }
}

test "any steps agree with the model" (seed: u32, steps: List<Step>) {
  var comparison = Comparison {}
  for step in busy_steps(seed, 30) + steps { comparison.take_step(step) }
}

test "a long, busy run agrees with the model" {
  var comparison = Comparison {}
  for step in busy_steps(1, 15_000) { comparison.take_step(step) }
  expect comparison.circle_count > 50 and comparison.rivalry_count > 10
}
