// Compares what a script prints, and the state that it leaves, with the model.
import ./model { Model, Person, Step, Word, busy_steps }
import ./names { Headword }

type Comparison {
  workspace: Workspace = Workspace.new(),
  model: Model = Model {},
  step_count: Int = 0,
}

// Runs one line, and saves its receipts.
fn play(edit workspace: Workspace, line: Str) -> Turn {
  var commands = Deque<Command>(), first = Turn.new(), second = Turn.new()
  commands.push_back(script.parse(line) else panic("a step is a command"))
  first.run(edit workspace, [], edit commands)
  second.run(edit workspace, first.receipts, edit commands)
  expect second.output == ""
  first
}

fn Comparison.take_step(edit self, step: Step) {
  @step_count += 1
  text = "text {@step_count % 7}"  // So a draft is sometimes changed back, or written unchanged.
  commits_before = @workspace.state.history.size
  played = play(edit @workspace, step.line(text))
  is_accepted = @model.take_step(step, text)
  expect played.has_refusal == not is_accepted

  // Groups that are freed at once may commit in any order, so the model follows the engine's.
  commits = @workspace.state.history[commits_before..].map(commit => {
    Person.all.filter(who => commit.members.has(Editor(who.name)))
  })

  if is_accepted and step.move is :commit {
    endings = @model.endings(step.who, commits)
    expect not endings.is_empty()
    @model = endings.first_where(ending => @has_notices_of(ending)) else endings[0]
  } else {
    expect commits.is_empty()
  }

  expect @model.ready_groups().is_empty()  // Nobody waits for nothing.

  // The order of a reply's lines is left to the examples.
  expect played.output.lines().map(line => copy line).sorted()
    == @model.replies.map(reply => "{step.who.name}: {reply}").sorted()
  @compare()
}

fn Comparison.notices(self, who: Person) -> List<Text> {
  @workspace.state.inboxes.after(Editor(who.name), 0).map(wording.notice).sorted()
}

fn Comparison.has_notices_of(self, ending: Model) -> Bool {
  Person.all.all(who => @notices(who) == ending.notices(who).sorted())
}

fn Comparison.compare(self) {
  state = @workspace.state
  for word in Word.all {
    expect state.entries.get(Headword(word.name))?.text == @model.entries.get(word)?.text
  }

  // What each editor would be told if they asked now.
  for who in Person.all {
    expect @notices(who) == @model.notices(who).sorted()
    expect wording.status(state, Editor(who.name)).sorted() == @model.status(who).sorted()
  }

  expect state.open.size == @model.desks.size
  for who, desk in @model.desks {
    work = state.open[Editor(who.name)]
    expect state.unreviewed(work).size == @model.to_review(who).size
    expect Set.of(state.dependencies(work))
      == Set.of(desk.seen_drafts.map((key, _) => Editor(key.1.name)))
  }
}

test "any steps agree with the model" (seed: u32, steps: List<Step>) {
  var comparison = Comparison {}
  for step in busy_steps(seed, 30) + steps { comparison.take_step(step) }
}

test "a long, busy run agrees with the model" {
  var comparison = Comparison {}
  for step in busy_steps(1, 15_000) { comparison.take_step(step) }
  expect comparison.model.circle_count > 50 and comparison.model.rivalry_count > 10
}
