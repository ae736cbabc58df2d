// Carries out commands, and gathers their replies. It uses no ports.
import ./commit_blocks { CommitBlocks }
import ./engine { Change, Engine }
import ./groups
import ./line_queue { LineQueue }
import ./names { Editor, TransactionName }
import ./script { Command, Request }
import ./settling
import ./transaction { Source }
import ./wording
import ./workspace { Workspace }

// Replies are kept in memory until their turn is saved, so a turn ends once it has this many bytes.
const enough_output = 1 << 16

pub type Turn {
  pub readonly output: Text = "",
  pub readonly has_refusal: Bool = false,

  // What the output shows to editors. These are for the next turn to save once it has been printed.
  pub readonly receipts: List<Change> = [],
  has_shown_source: Bool = false,
  // the number of the last notice in the output, for each inbox
  told: Map<TransactionName, Int> = Map(),
}
  claim are_receipts(@receipts)

spec fn are_receipts(changes: [Change]) -> Bool {
  every change in changes { change is :act(_, :confirm(_, _) | :hear(_)) }
}

pub fn Turn.new() -> Turn { Turn {} }

// Runs commands from the front of the queue, and leaves the rest for another turn. `printed` has
// the receipts of the turn before.
pub fn Turn.run(
  edit self,
  edit workspace: Workspace,
  printed: [Change],
  edit lines: LineQueue,
  edit blocks: CommitBlocks,
) {
  proved require are_receipts(printed)
  claim never uses wording.contents except [Turn.show]

  // A turn only changes the engine in a way that gets saved.
  claim never uses Workspace.replay
  claim never uses Workspace.take_unsaved

  // Nobody is left waiting, unless they depend on someone who hasn't asked to commit.
  claim if groups.is_settled(old workspace.state) { groups.is_settled(workspace.state) }

  for receipt in printed {
    workspace.apply(receipt) catch _ { panic("receipts aren't refused") }
  }

  while not lines.is_empty() and @has_room_for(lines.first()) {
    @run_typed(edit workspace, lines.first(), edit blocks) catch mistake {
      lines.reject_first(mistake)
      break
    }

    lines.drop_first()
  }

  for name, number in @told { @receipts.push(:act(name, :hear(number))) }
}

// A command whose result could depend on what a transaction has seen waits for the receipts.
fn Turn.has_room_for(self, command: Command) -> Bool {
  ignores_receipts = command is :request(_, request)
    and request is :begin
      | :write(_, _)
      | :share(_, _)
      | :unshare(_, _)
      | :read_entry(_)
      | :read_draft(_, _)
  @output.size < enough_output and (ignores_receipts or not @has_shown_source)
}

// Works out what the command's spellings mean, and runs it. If that fails, nothing has been done.
fn Turn.run_typed(edit self, edit workspace: Workspace, typed: Command, edit blocks: CommitBlocks) {
  command = workspace.resolve(typed)
  if retired_name(typed, command) is some(editor) { @deliver_all_notices(workspace.state, editor) }
  @run_one(edit workspace, command, edit blocks)
}

// The editor's name as it was typed, if it now stands for another spelling. An earlier build may
// have left notices under it.
fn retired_name(typed: Command, resolved: Command) -> Editor? {
  :request(typed_name, _) = typed else return none
  :request(name, _) = resolved else return none
  if typed_name.editor() == name.editor() { none } else { typed_name.editor() }
}

fn Turn.run_one(edit self, edit workspace: Workspace, command: Command, edit blocks: CommitBlocks) {
  claim if groups.is_settled(old workspace.state) { groups.is_settled(workspace.state) }

  // A move or a withdrawal that isn't carried out leaves a block, which only a request to commit
  // lifts. That request changes nothing.
  claim if command is :request(name, :move(_, _) | :withdraw(_)) {
    blocks.blocked.has(name) or Turn.perform returned _
  }

  claim every name in old blocks.blocked {
    blocks.blocked.has(name) or command == :request(name, :commit)
  }

  claim if command is :request(name, :commit) and (old blocks.blocked).has(name) {
    @has_refusal and identical(workspace, old workspace)
  }

  match command {
    :request(name, request) => {
      @deliver_all_notices(workspace.state, name.editor())
      {
        blocks.check(workspace.state, name, request)
        @perform(edit workspace, name, request)
      } catch reason {
        blocks.note_refusal(name, request)
        @has_refusal = true
        @tell(name, "refused: {wording.refusal(reason)}")
      }
    }
    :show(word) => @print(wording.entry(workspace.state, word))
    :entries => for line in wording.entries(workspace.state) { @print(line) }
    :groups => for line in wording.all_groups(workspace.state) { @print(line) }
    :history => for line in wording.history(workspace.state) { @print(line) }
  }
}

// A request acts for its own transaction alone, does only what was asked, and never counts as a
// review.
spec fn is_asked_for(change: Change, name: TransactionName, request: Request) -> Bool {
  :act(actor, action) = change else return request is :commit
  actor == name and match action {
    :begin | :begin_labeled => request is :begin
    :write(word, text) => request == :write(word, text)
    :share(word, colleague) =>
      request is :share(named, colleagues) and named == word and colleagues.has(colleague)
    :unshare(word, colleagues) =>
      request is :unshare(named, listed) and named == word and colleagues == Set.of(listed)
    :withdraw(word) => request == :withdraw(word)
    :move(word, to) => request == :move(word, to)
    :consult(:entry(word)) => request == :read_entry(word)
    :consult(:draft(id)) => request == :read_draft(id.word, id.author)
    :ask_to_commit => request is :commit
    :resume => request is :resume
    :abort => request is :abort
    :confirm(_, _) | :hear(_) => false
  }
}

// The change records that the transaction relies on an entry that this request has shown it.
spec fn records_shown_entry(change: Change, name: TransactionName) -> Bool {
  change is :act(actor, :consult(source))
    and actor == name
    and source is :entry(_)
    and Turn.show(_, _, name, source) returned _
}

fn Turn.perform(edit self, edit workspace: Workspace, name: TransactionName, request: Request) {
  claim before Workspace.apply(_, change) {
    is_asked_for(change, name, request)
      or (request is :review and records_shown_entry(change, name))
  }

  claim before Turn.show(_, _, reader, _) { reader == name }
  claim if groups.is_settled(old workspace.state) { groups.is_settled(workspace.state) }

  match request {
    :begin => {
      workspace.apply(:act(name, if name.has_label() { :begin_labeled } else { :begin }))
      @tell(name, "began")
    }
    :write(word, text) => {
      workspace.apply(:act(name, :write(word, text)))
      @tell(name, "drafted {word} r{workspace.state.open[name].drafts[word].revision}")
    }
    :share(word, colleagues) => {
      // Each invitation is saved as a change of its own, so they're checked together first.
      workspace.state.check_sharable(name, word, colleagues)
      for colleague in colleagues { workspace.apply(:act(name, :share(word, colleague))) }
      @tell(name, "shared {word} with {wording.editors(Set.of(colleagues).keys())}")
    }
    :unshare(word, listed) => {
      colleagues = Set.of(listed)
      workspace.apply(:act(name, :unshare(word, colleagues)))
      @tell(name, "stopped sharing {word} with {wording.editors(colleagues.keys())}")
    }
    :withdraw(word) => {
      workspace.apply(:act(name, :withdraw(word)))
      @tell(name, "withdrew {word}")
    }
    :move(word, to) => {
      workspace.check_reading_limit(name, word, to)
      workspace.apply(:act(name, :move(word, to)))
      @tell(name, "moved {word} to {to}")
    }
    :read_entry(word) => @consult(edit workspace, name, :entry(word))
    :read_draft(word, author) => {
      @consult(edit workspace, name, :draft(workspace.state.shared_draft(name, author, word)))
    }
    :review => @review(edit workspace, name)
    :commit => @commit(edit workspace, name)
    :resume => {
      workspace.apply(:act(name, :resume))
      @tell(name, "resumed editing")
    }
    :abort => {
      workspace.apply(:act(name, :abort))
      @tell(name, "aborted")
    }
    :status => for line in wording.status(workspace.state, name) { @tell(name, line) }
  }
}

fn Turn.commit(edit self, edit workspace: Workspace, name: TransactionName) {
  claim if groups.is_settled(old workspace.state) { groups.is_settled(workspace.state) }

  workspace.apply(:act(name, :ask_to_commit))
  committed = settling.settle(edit workspace)

  // What this means for the editor's other transactions is told at their next request.
  @deliver_notices(workspace.state, [name], prefix: "")
  if workspace.state.open.get(name) is some(work) and work.is_waiting {
    for line in wording.waiting(workspace.state, name) { @tell(name, line) }
  }

  for group in committed {
    if not group.has(name) {
      @tell(name, "that let {wording.transactions(group.keys())} commit")
    }
  }
}

fn Turn.consult(edit self, edit workspace: Workspace, name: TransactionName, source: Source) {
  workspace.apply(:act(name, :consult(source)))
  @show(workspace.state, name, source)
}

// It's a draft that's still there, and is no longer shared with the reader.
spec fn is_withheld(state: Engine, reader: TransactionName, source: Source) -> Bool {
  source is :draft(id) and not engine.may_see(state.open, state.homes, reader, id)
}

fn Turn.review(edit self, edit workspace: Workspace, name: TransactionName) {
  claim if groups.is_settled(old workspace.state) { groups.is_settled(workspace.state) }

  // All that has to be reviewed is shown, unless it's withheld.
  claim if succeeds {
    every source in (old workspace.state).unreviewed((old workspace.state).open[name]) {
      is_withheld(old workspace.state, name, source) or Turn.show(_, _, name, source) returned _
    }
  }

  work = workspace.state.transaction(name)
  sources = workspace.state.unreviewed(work).sorted_by(wording.source_name)
  if sources.is_empty() { @tell(name, "nothing to review") }
  for at, source in sources {
    invariant every done in sources[..at] {
      is_withheld(workspace.state, name, done) or Turn.show(_, _, name, done) returned _
    }

    if source is :draft(id) and workspace.state.is_withheld(name, id) {
      @tell(name, wording.withheld(id))  // This gets no receipt, so it's still to be reviewed.
    } else {
      @show(workspace.state, name, source)
    }
  }

  // The entry that a draft would replace has to be on record too, before this turn is printed.
  for source in sources {
    if source is :entry(_) { workspace.apply(:act(name, :consult(source))) }
  }
}

fn Turn.show(edit self, state: Engine, name: TransactionName, source: Source) {
  // Both `read` and `review` come here, and neither can show a draft without an invitation.
  proved require source is not :draft(id) or engine.may_see(state.open, state.homes, name, id)

  // The receipt is for just what was printed.
  claim @output == "{old @output}{name}: {wording.contents(state, source)}\n"
  claim @receipts == old @receipts + [:act(name, :confirm(source, state.revision_of(source)))]

  @tell(name, wording.contents(state, source))
  @receipts.push(:act(name, :confirm(source, state.revision_of(source))))
  @has_shown_source = true
}

fn Turn.deliver_all_notices(edit self, state: Engine, editor: Editor) {
  @deliver_notices(state, state.inboxes.names_for(editor), prefix: "notice: ")
}

fn Turn.deliver_notices(edit self, state: Engine, names: [TransactionName], prefix: Str) {
  for (name, notice) in state.inboxes.untold(names, @told) {
    @tell(name, "{prefix}{wording.notice(notice)}")
    @told[name] = state.inboxes.last_number
  }
}

fn Turn.tell(edit self, name: TransactionName, line: Str) { @print("{name}: {line}") }

fn Turn.print(edit self, line: Str) { @output.add("{line}\n") }
