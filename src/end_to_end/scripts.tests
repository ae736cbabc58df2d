// Running a script: its requests, its refusals and its bad lines.
import server/scenarios { CommandResult, run_command, write_file }
import /src/testing/dialogues { check_dialogue, play, with_store }

test "a draft is finished by its commit, and not before" with scenarios {
  with_store(:empty, () => check_dialogue("""
    > ana: begin
    ana: began
    > ana: write yaku = water
    ana: drafted yaku r1
    > ana: write wasi = house
    ana: drafted wasi r2
    > ana: write inti = sun
    ana: drafted inti r3
    > ana: withdraw inti
    ana: withdrew inti
    > ana: status
    ana: editing
    ana: draft wasi r2 = house
    ana: draft yaku r1 = water
    > show wasi
    wasi has no finished entry
    > ana: commit
    ana: committed
    > entries
    wasi r2 by ana = house
    yaku r1 by ana = water
    """))
}

test "a script goes on after a refusal" with scenarios {
  with_store(:empty, () => check_dialogue("""
    > ana: commit
    ana: refused: you have no open transaction, so begin one
    > ana: begin
    ana: began
    > ana: begin
    ana: refused: you already have an open transaction
    > ana: withdraw wasi
    ana: refused: you have no draft of wasi
    > ana: resume
    ana: refused: you aren't waiting to commit
    > ana: abort
    ana: aborted
    > ana: status
    ana: no open transaction
    > entries
    no finished entries
    """))
}

test "a script's file may have comments, blank lines, tabs and CR LF" with scenarios {
  script = """
    # Monday's work

    entries
    groups
    history
    ana: begin
    ana: begin
    ana: resume
    ana: write mama\tqucha = sea
    ana: write mama qucha = sea
    ana: write Mama Qucha = the mother of the sea
    ana: commit
    entries
    """
  replies = """
    no finished entries
    no open transactions
    no commits
    ana: began
    ana: refused: you already have an open transaction
    ana: refused: you aren't waiting to commit
    ana: drafted mama qucha r1
    ana: drafted mama qucha r1
    ana: drafted Mama Qucha r2
    ana: committed
    Mama Qucha r2 by ana = the mother of the sea
    mama qucha r1 by ana = sea
    """
  with_store(:empty, () => {
    write_file("monday", "{script}\n".replace("\n", "\r\n"))
    expect run_command("store monday") == CommandResult { exit_code: 1, stdout: "{replies}\n" }
  })
}

test "a line ends at the end of the script, and not at a bare CR" with scenarios {
  with_store(:after("ana: begin"), () => {
    expect play("# Monday\rana: abort\nana: write wasi = hou") == "ana: drafted wasi r1\n"
  })
}

// ## Bad lines

test "a script stops at a line that can't be understood" with scenarios {
  with_store(:empty, () => {
    expect run_command("store", input: "ana: begin\n\nana: write wasi\nana: commit\n")
      == CommandResult {
        exit_code: 2,
        stdout: "ana: began\n",
        stderr: "pirwa: line 3: expected `write HEADWORD = TEXT`\n",
      }

    expect run_command("store x")
      == CommandResult { exit_code: 2, stderr: "pirwa: \"x\": no such file or folder\n" }
  })
}

test "a = in a headword is a bad line, and overwrites no other draft" with scenarios {
  with_store(:empty, () => {
    clitic =
      "ana: begin\nana: write wasi = house\nana: write wasi=mi = it is a house\nana: commit\n"
    expect run_command("store", input: clitic) == CommandResult {
      exit_code: 2,
      stdout: "ana: began\nana: drafted wasi r1\n",
      stderr: "pirwa: line 3: expected a headword, with no `=` or `@` in it\n",
    }

    others = """
      ana: write yaku=water
      ana: write unu = water; unu=mi = it is water
      ana: write inti =sun
      ana: status
      ana: write wasi =mi = it is a house
      ana: commit
      """
    result = run_command("store", input: others)
    expect result.exit_code == 2 and result.stderr.starts_with("pirwa: line 5: expected a headword")
    expect result.stdout.lines() == [
      "ana: drafted yaku r2",
      "ana: drafted unu r3",
      "ana: drafted inti r4",
      "ana: editing",
      "ana: draft inti r4 = sun",
      "ana: draft unu r3 = water; unu=mi = it is water",
      "ana: draft wasi r1 = house",
      "ana: draft yaku r2 = water",
    ]
  })
}

test "a label after @ is a bad line except in a move, and so is an empty one" with scenarios {
  with_store(:empty, () => {
    sharing =
      "ana/a: begin\nana/a: write yaku = water\nana/a: share yaku @bruno/later\nana/a: commit"
    first = run_command("store", input: sharing)
    expect first.exit_code == 2 and first.stdout == "ana/a: began\nana/a: drafted yaku r1\n"
    expect first.stderr.starts_with("pirwa: line 3: expected an editor's name")

    second = run_command("store", input: "ana/a: status\nana/a: move yaku @ana/\nana/a: commit")
    expect second.exit_code == 2
    expect second.stdout == "ana/a: editing\nana/a: draft yaku r1 = water\n"
    expect second.stderr.starts_with("pirwa: line 2: expected `EDITOR` or `EDITOR/LABEL`")
  })
}

test "an unshare with no colleague, or with a label, is a bad line" with scenarios {
  with_store(:empty, () => {
    sharing = "bruno: begin\nbruno: write inti = sun\nbruno: share inti @ana"
    expect run_command("store", input: "{sharing}\nbruno: unshare inti\nbruno: commit\n")
      == CommandResult {
        exit_code: 2,
        stdout: "bruno: began\nbruno: drafted inti r1\nbruno: shared inti with ana\n",
        stderr: "pirwa: line 4: expected `unshare HEADWORD @EDITOR`\n",
      }

    second = run_command("store", input: "bruno: status\nbruno: unshare inti @ana/b\nbruno: commit")
    expect second.exit_code == 2
    expect second.stdout == "bruno: editing\nbruno: draft inti r1 @ana = sun\n"
    expect second.stderr.starts_with("pirwa: line 2: expected an editor's name")
  })
}

test "a headword with nothing visible in it is a bad line, like an empty one" with scenarios {
  word = each("", "\u{ad}\u{200b}", "\u{feff} \u{2060}")
  line = each(
    "ana: write {word} = nothing",
    "ana: read {word} @bruno",
    "ana: unshare {word} @bruno",
    "show {word}",
  )
  rest = each("ana: commit\n", "ana: commit\nnonsense\n")
  with_store(:empty, () => {
    expect run_command("store", input: "ana: begin\n\n{line}\n{rest}") == CommandResult {
      exit_code: 2,
      stdout: "ana: began\n",
      stderr: "pirwa: line 3: expected a headword, with no `=` or `@` in it\n",
    }

    expect play("ana: status") == "ana: editing\n"
  })
}

test "what was read before an invisible headword counts, though the script stops" with scenarios {
  script = "ana: begin\nana: write wasi = house\nana: commit\nana: begin\nana: write wasi = x"
  with_store(:after(script), () => {
    expect run_command("store", input: "ana: review\nana: read \u{ad}\n").exit_code == 2
    expect play("ana: commit") == "ana: committed\n"
  })
}
