// These tests run the real main on a simulated machine.
import server/scenarios { CommandResult, run_command }

fn with_tool(scene: fn()) { scenarios.run(main, autostart: false, scene) }

// Runs the lines that begin with "> " as one script, and expects the other lines as its replies.
fn check_dialogue(dialogue: Str) {
  input = dialogue.lines().filter_map(line => line.strip_prefix("> ")).join("\n")
  replies = dialogue.lines().filter(line => not line.starts_with("> "))
  result = run_command("", input: input)
  expect result.stdout.lines() == replies
  expect result.stderr == ""
  expect result.exit_code == if dialogue.contains(": refused: ") { 1 } else { 0 }
}

test "a draft is finished by its commit, and not before" with scenarios {
  with_tool(() => check_dialogue("""
    > ana: begin
    ana: began
    > ana: write yaku = water
    ana: drafted yaku r1
    > ana: write wasi = house
    ana: drafted wasi r2
    > ana: write inti = sun
    ana: drafted inti r3
    > ana: withdraw inti
    ana: withdrew inti
    > ana: status
    ana: editing
    ana: draft wasi r2 = house
    ana: draft yaku r1 = water
    > show wasi
    wasi has no finished entry
    > ana: commit
    ana: committed
    > entries
    wasi r2 by ana = house
    yaku r1 by ana = water
    """))
}

test "a script goes on after a refusal" with scenarios {
  with_tool(() => check_dialogue("""
    > ana: commit
    ana: refused: you have no open transaction, so begin one
    > ana: begin
    ana: began
    > ana: begin
    ana: refused: you already have an open transaction
    > ana: withdraw wasi
    ana: refused: you have no draft of wasi
    > ana: resume
    ana: refused: you aren't waiting to commit
    > ana: abort
    ana: aborted
    > ana: status
    ana: no open transaction
    > entries
    no finished entries
    """))
}

test "a script stops at a line that can't be understood" with scenarios {
  with_tool(() => {
    expect run_command("", input: "ana: begin\n\nana: write wasi\nana: commit\n") == CommandResult {
      exit_code: 2,
      stdout: "ana: began\n",
      stderr: "pirwa: line 3: expected `write HEADWORD = TEXT`\n",
    }

    expect run_command("x")
      == CommandResult { exit_code: 2, stderr: "pirwa: \"x\": no such file or folder\n" }
  })
}
