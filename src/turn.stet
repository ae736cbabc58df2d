// Carries out commands, and gathers their replies. It uses no ports.
import ./engine { Engine }
import ./names { Editor }
import ./script { Command, Request }
import ./wording

pub type Turn { pub readonly output: Text = "", pub readonly has_refusal: Bool = false }

pub fn Turn.new() -> Turn { Turn {} }

pub fn Turn.run(edit self, edit state: Engine, command: Command) {
  lines: List<Text> = match command {
    :request(editor, request) =>
      @answer(edit state, editor, request).map(line => "{editor}: {line}")
    :show(word) => [wording.entry(state, word)]
    :entries => wording.entries(state)
  }

  for line in lines { @output.add("{line}\n") }
}

fn Turn.answer(edit self, edit state: Engine, editor: Editor, request: Request) -> List<Text> {
  perform(edit state, editor, request) catch reason {
    @has_refusal = true
    ["refused: {wording.refusal(reason)}"]
  }
}

fn perform(edit state: Engine, editor: Editor, request: Request) -> List<Text> {
  match request {
    :begin => {
      state.apply(:act(editor, :begin))
      ["began"]
    }
    :write(word, text) => {
      state.apply(:act(editor, :write(word, text)))
      ["drafted {word} r{state.open[editor].drafts[word].revision}"]
    }
    :withdraw(word) => {
      state.apply(:act(editor, :withdraw(word)))
      ["withdrew {word}"]
    }
    :commit => {
      state.apply(:act(editor, :ask_to_commit))
      state.apply(:commit(editor))
      ["committed"]
    }
    :resume => {
      state.apply(:act(editor, :resume))
      ["resumed editing"]
    }
    :abort => {
      state.apply(:act(editor, :abort))
      ["aborted"]
    }
    :status => wording.status(state, editor)
  }
}
