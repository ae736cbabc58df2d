// These tests run the real main on a simulated machine.
import server/scenarios { CommandResult, run_command, start_command }
import ./testing/dialogues {
  check_dialogue, compacting, journal_size, pad_journal, play, say, three_drafts_and, with_store,
}
import ./testing/model { Name, Step, moving_steps }

test "a draft is finished by its commit, and not before" with scenarios {
  with_store(:empty, () => check_dialogue("""
    > ana: begin
    ana: began
    > ana: write yaku = water
    ana: drafted yaku r1
    > ana: write wasi = house
    ana: drafted wasi r2
    > ana: write inti = sun
    ana: drafted inti r3
    > ana: withdraw inti
    ana: withdrew inti
    > ana: status
    ana: editing
    ana: draft wasi r2 = house
    ana: draft yaku r1 = water
    > show wasi
    wasi has no finished entry
    > ana: commit
    ana: committed
    > entries
    wasi r2 by ana = house
    yaku r1 by ana = water
    """))
}

test "a script goes on after a refusal" with scenarios {
  with_store(:empty, () => check_dialogue("""
    > ana: commit
    ana: refused: you have no open transaction, so begin one
    > ana: begin
    ana: began
    > ana: begin
    ana: refused: you already have an open transaction
    > ana: withdraw wasi
    ana: refused: you have no draft of wasi
    > ana: resume
    ana: refused: you aren't waiting to commit
    > ana: abort
    ana: aborted
    > ana: status
    ana: no open transaction
    > entries
    no finished entries
    """))
}

test "a script stops at a line that can't be understood" with scenarios {
  with_store(:empty, () => {
    expect run_command("store", input: "ana: begin\n\nana: write wasi\nana: commit\n")
      == CommandResult {
        exit_code: 2,
        stdout: "ana: began\n",
        stderr: "pirwa: line 3: expected `write HEADWORD = TEXT`\n",
      }

    expect run_command("store x")
      == CommandResult { exit_code: 2, stderr: "pirwa: \"x\": no such file or folder\n" }
  })
}

test "a finished entry has to be seen before it's replaced" with scenarios {
  with_store(:empty, () => check_dialogue("""
    > ana: begin
    ana: began
    > bruno: begin
    bruno: began
    > carla: begin
    carla: began
    > carla: read wasi
    carla: wasi has no finished entry
    > bruno: write wasi = home
    bruno: drafted wasi r1
    > ana: write wasi = house
    ana: drafted wasi r2
    > ana: commit
    ana: committed
    > bruno: commit
    bruno: notice: wasi has a new finished entry, so review it
    bruno: refused: you have to review wasi
    > carla: review
    carla: notice: wasi has a new finished entry, so review it
    carla: wasi r2 by ana = house
    > carla: review
    carla: nothing to review
    > bruno: status
    bruno: editing
    bruno: draft wasi r1 = home
    bruno: to review wasi: not read, now r2
    > bruno: read wasi
    bruno: wasi r2 by ana = house
    > bruno: commit
    bruno: committed
    > carla: status
    carla: notice: wasi has a new finished entry, so review it
    carla: editing
    carla: to review wasi: read r2, now r1
    """))
}

test "a review that couldn't be printed doesn't count" with scenarios {
  script = "ana: begin\nana: write wasi = house\nana: commit\nana: begin\nana: write wasi = x"
  with_store(:after(script), () => {
    session = start_command("store")
    session.close_output()
    session.type_text(each("ana: review\nana: commit\n", "ana: read wasi\nana: commit\n"))
    expect session.wait_for_exit(1m) == 4
    expect play("ana: commit") == "ana: refused: you have to review wasi\n"
  })
}

test "a notice is kept until it has been printed" with scenarios {
  with_store(:after("ana: begin\nana: write wasi = house\n"), () => {
    session = start_command("store")
    session.close_output()
    session.type_text("ana: commit\n")
    expect session.wait_for_exit(1m) == 4

    expect play("ana: status") == "ana: notice: committed\nana: no open transaction\n"
    expect play("ana: status") == "ana: no open transaction\n"
  })
}

test "a draft that changed and was then committed is still reviewed" with scenarios {
  script = "ana: read yaku @bruno\nbruno: write yaku = unu\nbruno: commit"
  with_store(three_drafts_and(script), () => check_dialogue("""
    > ana: commit
    ana: notice: yaku @bruno has changed, so review it
    ana: notice: yaku has a new finished entry, so review it
    ana: refused: you have to review yaku and yaku @bruno
    > ana: review
    ana: yaku r4 by bruno = unu
    ana: the yaku @bruno that you read is gone
    > ana: commit
    ana: committed
    """))
}

test "reading a rewritten draft doesn't excuse reviewing its withdrawal" with scenarios {
  script = "ana: read yaku @bruno\nbruno: withdraw yaku\nbruno: write yaku = unu"
  with_store(three_drafts_and(script), () => check_dialogue("""
    > bruno: share yaku @ana
    bruno: shared yaku with ana
    > ana: read yaku @bruno
    ana: notice: yaku @bruno was withdrawn, so review your work
    ana: notice: you're invited to read yaku @bruno
    ana: yaku @bruno r4 = unu
    > ana: commit
    ana: refused: you have to review yaku @bruno
    > ana: review
    ana: the yaku @bruno that you read is gone
    > ana: commit
    ana: waiting for bruno
    """))
}

test "a headword with nothing visible in it is a bad line, like an empty one" with scenarios {
  word = each("", "\u{ad}\u{200b}", "\u{feff} \u{2060}")
  line = each(
    "ana: write {word} = nothing",
    "ana: read {word} @bruno",
    "ana: unshare {word} @bruno",
    "show {word}",
  )
  rest = each("ana: commit\n", "ana: commit\nnonsense\n")
  with_store(:empty, () => {
    expect run_command("store", input: "ana: begin\n\n{line}\n{rest}") == CommandResult {
      exit_code: 2,
      stdout: "ana: began\n",
      stderr: "pirwa: line 3: expected a headword, with no `=` or `@` in it\n",
    }

    expect play("ana: status") == "ana: editing\n"
  })
}

test "what was read before an invisible headword counts, though the script stops" with scenarios {
  script = "ana: begin\nana: write wasi = house\nana: commit\nana: begin\nana: write wasi = x"
  with_store(:after(script), () => {
    expect run_command("store", input: "ana: review\nana: read \u{ad}\n").exit_code == 2
    expect play("ana: commit") == "ana: committed\n"
  })
}

test "a label after @ is a bad line except in a move, and so is an empty one" with scenarios {
  with_store(:empty, () => {
    sharing =
      "ana/a: begin\nana/a: write yaku = water\nana/a: share yaku @bruno/later\nana/a: commit"
    first = run_command("store", input: sharing)
    expect first.exit_code == 2 and first.stdout == "ana/a: began\nana/a: drafted yaku r1\n"
    expect first.stderr.starts_with("pirwa: line 3: expected an editor's name")

    second = run_command("store", input: "ana/a: status\nana/a: move yaku @ana/\nana/a: commit")
    expect second.exit_code == 2
    expect second.stdout == "ana/a: editing\nana/a: draft yaku r1 = water\n"
    expect second.stderr.starts_with("pirwa: line 2: expected `EDITOR` or `EDITOR/LABEL`")
  })
}

test "an unshare with no colleague, or with a label, is a bad line" with scenarios {
  with_store(:empty, () => {
    sharing = "bruno: begin\nbruno: write inti = sun\nbruno: share inti @ana"
    expect run_command("store", input: "{sharing}\nbruno: unshare inti\nbruno: commit\n")
      == CommandResult {
        exit_code: 2,
        stdout: "bruno: began\nbruno: drafted inti r1\nbruno: shared inti with ana\n",
        stderr: "pirwa: line 4: expected `unshare HEADWORD @EDITOR`\n",
      }

    second = run_command("store", input: "bruno: status\nbruno: unshare inti @ana/b\nbruno: commit")
    expect second.exit_code == 2
    expect second.stdout == "bruno: editing\nbruno: draft inti r1 @ana = sun\n"
    expect second.stderr.starts_with("pirwa: line 2: expected an editor's name")
  })
}

test "a = in a headword is a bad line, and overwrites no other draft" with scenarios {
  with_store(:empty, () => {
    clitic =
      "ana: begin\nana: write wasi = house\nana: write wasi=mi = it is a house\nana: commit\n"
    expect run_command("store", input: clitic) == CommandResult {
      exit_code: 2,
      stdout: "ana: began\nana: drafted wasi r1\n",
      stderr: "pirwa: line 3: expected a headword, with no `=` or `@` in it\n",
    }

    others = """
      ana: write yaku=water
      ana: write unu = water; unu=mi = it is water
      ana: write inti =sun
      ana: status
      ana: write wasi =mi = it is a house
      ana: commit
      """
    result = run_command("store", input: others)
    expect result.exit_code == 2 and result.stderr.starts_with("pirwa: line 5: expected a headword")
    expect result.stdout.lines() == [
      "ana: drafted yaku r2",
      "ana: drafted unu r3",
      "ana: drafted inti r4",
      "ana: editing",
      "ana: draft inti r4 = sun",
      "ana: draft unu r3 = water; unu=mi = it is water",
      "ana: draft wasi r1 = house",
      "ana: draft yaku r2 = water",
    ]
  })
}

test "a refused move blocks that transaction's next commit, and no other's" with scenarios {
  with_store(:empty, () => check_dialogue("""
    > bruno: begin
    bruno: began
    > bruno: write unu = water
    bruno: drafted unu r1
    > bruno: write inti = sun; to be checked
    bruno: drafted inti r2
    > bruno/b: begin
    bruno/b: began
    > bruno/b: write killa = moon
    bruno/b: drafted killa r3
    > bruno: move inti @later
    bruno: refused: later isn't another transaction of yours
    > bruno/b: commit
    bruno/b: committed
    > bruno: commit
    bruno: refused: a move or withdrawal was refused, so check your drafts and ask again
    > entries
    killa r3 by bruno = moon
    > bruno: move inti @bruno/later
    bruno: moved inti to bruno/later
    > bruno: commit
    bruno: committed
    > entries
    killa r3 by bruno = moon
    unu r1 by bruno = water
    """))
}

test "a refused withdrawal blocks one commit, after its other refusals, and only in its run"
    with scenarios {
  with_store(:empty, () => {
    check_dialogue("""
      > ana: begin
      ana: began
      > ana: write t'anta = bread; to be checked
      ana: drafted t'anta r1
      > ana: write yaku = water
      ana: drafted yaku r2
      > carla: begin
      carla: began
      > carla: write yaku = rain
      carla: drafted yaku r3
      > carla: commit
      carla: committed
      > ana: withdraw tanta
      ana: notice: yaku has a new finished entry, so review it
      ana: refused: you have no draft of tanta
      > ana: move t'anta @ana/b
      ana: refused: you have to review yaku
      > ana: commit
      ana: refused: you have to review yaku
      > ana: review
      ana: yaku r3 by carla = rain
      > ana: withdraw t'anta
      ana: withdrew t'anta
      > ana: commit
      ana: refused: a move or withdrawal was refused, so check your drafts and ask again
      > ana: commit
      ana: committed
      > dora: begin
      dora: began
      > dora: write inti = sun
      dora: drafted inti r4
      > dora: withdraw killa
      dora: refused: you have no draft of killa
      """)

    check_dialogue("""
      > dora: commit
      dora: committed
      > entries
      inti r4 by dora = sun
      yaku r2 by ana = water
      """)
  })
}

test "the commit that follows any refused move or withdrawal in a run changes nothing" (
  seed: u32,
  more: List<Step>,
) with scenarios {
  steps = moving_steps(seed, 15) + more.map(step => step.among_four())
  look = "show before\nentries\ngroups\nhistory\nshow after"
  with_store(:empty, () => {
    output = play(steps.map(step => "{step.line("text")}\n{look}\n").join(""))
    parts = output.split_text("after has no finished entry\n").list()
    var stumbled = Set<Name>(), earlier = ""
    for at, step in steps {
      (reply, some(listings)) =
        parts[at].cut_text("before has no finished entry\n") else panic("it was asked for")
      is_refused = reply.contains(": refused: ")
      if step.move is :move_to(_, _) | :withdraw(_) and is_refused { stumbled.add(step.name()) }
      if step.move is :commit and stumbled.has(step.name()) {
        expect is_refused and listings == earlier
        stumbled.swap_remove(step.name())
      }

      earlier = copy listings
    }
  })
}

test "a hold outlasts an abort, and another run's commit and compacting" with scenarios {
  with_store(:empty, () => {
    ana = start_command("store")
    say(ana, "ana: withdraw inti", "ana: refused: you have no open transaction, so begin one")
    expect play("ana: begin\nana: commit\nana: begin") == "ana: began\nana: committed\nana: began\n"
    pad_journal()
    _ = play(compacting)
    expect journal_size() < 2_000

    say(ana, "ana: abort\nana: begin\nana: commit", "so check your drafts and ask again")
    say(ana, "ana: commit", "ana: committed")
    ana.close_input()
    expect ana.wait_for_exit(1s) == 1
  })
}
