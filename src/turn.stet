// Carries out commands, and gathers their replies. It uses no ports.
import ./names { Editor }
import ./script { Command, Request }
import ./store { Workspace }
import ./wording

// Replies are held in memory until their turn is saved, so a turn ends once it has this many bytes.
const enough_output = 1 << 16

pub type Turn { pub readonly output: Text = "", pub readonly has_refusal: Bool = false }

pub fn Turn.new() -> Turn { Turn {} }

// Runs commands from the front of the queue, and leaves the rest for another turn.
pub fn Turn.run(edit self, edit workspace: Workspace, edit commands: Deque<Command>) {
  while @output.size < enough_output and commands.pop_front() is some(command) {
    @run_one(edit workspace, command)
  }
}

fn Turn.run_one(edit self, edit workspace: Workspace, command: Command) {
  lines: List<Text> = match command {
    :request(editor, request) =>
      @answer(edit workspace, editor, request).map(line => "{editor}: {line}")
    :show(word) => [wording.entry(workspace.state, word)]
    :entries => wording.entries(workspace.state)
  }

  for line in lines { @output.add("{line}\n") }
}

fn Turn.answer(
  edit self,
  edit workspace: Workspace,
  editor: Editor,
  request: Request,
) -> List<Text> {
  perform(edit workspace, editor, request) catch reason {
    @has_refusal = true
    ["refused: {wording.refusal(reason)}"]
  }
}

fn perform(edit workspace: Workspace, editor: Editor, request: Request) -> List<Text> {
  match request {
    :begin => {
      workspace.apply(:act(editor, :begin))
      ["began"]
    }
    :write(word, text) => {
      workspace.apply(:act(editor, :write(word, text)))
      ["drafted {word} r{workspace.state.open[editor].drafts[word].revision}"]
    }
    :withdraw(word) => {
      workspace.apply(:act(editor, :withdraw(word)))
      ["withdrew {word}"]
    }
    :commit => {
      workspace.apply(:act(editor, :ask_to_commit))
      workspace.apply(:commit(editor))
      ["committed"]
    }
    :resume => {
      workspace.apply(:act(editor, :resume))
      ["resumed editing"]
    }
    :abort => {
      workspace.apply(:act(editor, :abort))
      ["aborted"]
    }
    :status => wording.status(workspace.state, editor)
  }
}
