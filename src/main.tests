// These tests run the real main on a simulated machine.
import server/scenarios { CommandResult, run_command, start_command }
import ./testing/dialogues {
  check_dialogue, compacting, journal_size, pad_journal, play, say, three_drafts_and, with_store,
}
import ./testing/model { Name, Step, moving_steps }

test "a draft is finished by its commit, and not before" with scenarios {
  with_store(:empty, () => check_dialogue("""
    > ana: begin
    ana: began
    > ana: write yaku = water
    ana: drafted yaku r1
    > ana: write wasi = house
    ana: drafted wasi r2
    > ana: write inti = sun
    ana: drafted inti r3
    > ana: withdraw inti
    ana: withdrew inti
    > ana: status
    ana: editing
    ana: draft wasi r2 = house
    ana: draft yaku r1 = water
    > show wasi
    wasi has no finished entry
    > ana: commit
    ana: committed
    > entries
    wasi r2 by ana = house
    yaku r1 by ana = water
    """))
}

test "a script goes on after a refusal" with scenarios {
  with_store(:empty, () => check_dialogue("""
    > ana: commit
    ana: refused: you have no open transaction, so begin one
    > ana: begin
    ana: began
    > ana: begin
    ana: refused: you already have an open transaction
    > ana: withdraw wasi
    ana: refused: you have no draft of wasi
    > ana: resume
    ana: refused: you aren't waiting to commit
    > ana: abort
    ana: aborted
    > ana: status
    ana: no open transaction
    > entries
    no finished entries
    """))
}

test "a script stops at a line that can't be understood" with scenarios {
  with_store(:empty, () => {
    expect run_command("store", input: "ana: begin\n\nana: write wasi\nana: commit\n")
      == CommandResult {
        exit_code: 2,
        stdout: "ana: began\n",
        stderr: "pirwa: line 3: expected `write HEADWORD = TEXT`\n",
      }

    expect run_command("store x")
      == CommandResult { exit_code: 2, stderr: "pirwa: \"x\": no such file or folder\n" }
  })
}

test "a finished entry has to be seen before it's replaced" with scenarios {
  with_store(:empty, () => check_dialogue("""
    > ana: begin
    ana: began
    > bruno: begin
    bruno: began
    > carla: begin
    carla: began
    > carla: read wasi
    carla: wasi has no finished entry
    > bruno: write wasi = home
    bruno: drafted wasi r1
    > ana: write wasi = house
    ana: drafted wasi r2
    > ana: commit
    ana: committed
    > bruno: commit
    bruno: notice: wasi has a new finished entry, so review it
    bruno: refused: you have to review wasi
    > carla: review
    carla: notice: wasi has a new finished entry, so review it
    carla: wasi r2 by ana = house
    > carla: review
    carla: nothing to review
    > bruno: status
    bruno: editing
    bruno: draft wasi r1 = home
    bruno: to review wasi: not read, now r2
    > bruno: read wasi
    bruno: wasi r2 by ana = house
    > bruno: commit
    bruno: committed
    > carla: status
    carla: notice: wasi has a new finished entry, so review it
    carla: editing
    carla: to review wasi: read r2, now r1
    """))
}

test "a review that couldn't be printed doesn't count" with scenarios {
  script = "ana: begin\nana: write wasi = house\nana: commit\nana: begin\nana: write wasi = x"
  with_store(:after(script), () => {
    session = start_command("store")
    session.close_output()
    session.type_text(each("ana: review\nana: commit\n", "ana: read wasi\nana: commit\n"))
    expect session.wait_for_exit(1m) == 4
    expect play("ana: commit") == "ana: refused: you have to review wasi\n"
  })
}

test "a notice is kept until it has been printed" with scenarios {
  with_store(:after("ana: begin\nana: write wasi = house\n"), () => {
    session = start_command("store")
    session.close_output()
    session.type_text("ana: commit\n")
    expect session.wait_for_exit(1m) == 4

    expect play("ana: status") == "ana: notice: committed\nana: no open transaction\n"
    expect play("ana: status") == "ana: no open transaction\n"
  })
}

test "a draft that changed and was then committed is still reviewed" with scenarios {
  script = "ana: read yaku @bruno\nbruno: write yaku = unu\nbruno: commit"
  with_store(three_drafts_and(script), () => check_dialogue("""
    > ana: commit
    ana: notice: yaku @bruno has changed, so review it
    ana: notice: yaku has a new finished entry, so review it
    ana: refused: you have to review yaku and yaku @bruno
    > ana: review
    ana: yaku r4 by bruno = unu
    ana: the yaku @bruno that you read is gone
    > ana: commit
    ana: committed
    """))
}

test "reading a rewritten draft doesn't excuse reviewing its withdrawal" with scenarios {
  script = "ana: read yaku @bruno\nbruno: withdraw yaku\nbruno: write yaku = unu"
  with_store(three_drafts_and(script), () => check_dialogue("""
    > bruno: share yaku @ana
    bruno: shared yaku with ana
    > ana: read yaku @bruno
    ana: notice: yaku @bruno was withdrawn, so review your work
    ana: notice: you're invited to read yaku @bruno
    ana: yaku @bruno r4 = unu
    > ana: commit
    ana: refused: you have to review yaku @bruno
    > ana: review
    ana: the yaku @bruno that you read is gone
    > ana: commit
    ana: waiting for bruno
    """))
}

test "a headword with nothing visible in it is a bad line, like an empty one" with scenarios {
  word = each("", "\u{ad}\u{200b}", "\u{feff} \u{2060}")
  line = each(
    "ana: write {word} = nothing",
    "ana: read {word} @bruno",
    "ana: unshare {word} @bruno",
    "show {word}",
  )
  rest = each("ana: commit\n", "ana: commit\nnonsense\n")
  with_store(:empty, () => {
    expect run_command("store", input: "ana: begin\n\n{line}\n{rest}") == CommandResult {
      exit_code: 2,
      stdout: "ana: began\n",
      stderr: "pirwa: line 3: expected a headword, with no `=` or `@` in it\n",
    }

    expect play("ana: status") == "ana: editing\n"
  })
}

test "what was read before an invisible headword counts, though the script stops" with scenarios {
  script = "ana: begin\nana: write wasi = house\nana: commit\nana: begin\nana: write wasi = x"
  with_store(:after(script), () => {
    expect run_command("store", input: "ana: review\nana: read \u{ad}\n").exit_code == 2
    expect play("ana: commit") == "ana: committed\n"
  })
}

test "an editor's transactions each have their own drafts, and status names the others"
    with scenarios {
  with_store(:empty, () => check_dialogue("""
    > Ana/Q´ipa: begin
    ana/q'ipa: began
    > ana/q'ipa: begin
    ana/q'ipa: refused: you already have an open transaction
    > ana/q'ipa: write yaku = water
    ana/q'ipa: drafted yaku r1
    > ana: write yaku = rain
    ana: refused: you have no open transaction, so begin one
    > ana: read yaku @ana
    ana: refused: you have no open transaction, so begin one
    > ana: begin
    ana: began
    > ana: write yaku = rain
    ana: refused: your draft of yaku is in ana/q'ipa
    > ana: read unu @ana
    ana: refused: that's your own draft
    > ana-maria: begin
    ana-maria: began
    > ana/b: status
    ana/b: no open transaction
    ana/b: also open: ana and ana/q'ipa
    > ana/q'ipa: commit
    ana/q'ipa: committed
    > ana: status
    ana: editing
    > entries
    yaku r1 by ana = water
    > history
    commit 1: ana/q'ipa wrote yaku r1; read nothing
    """))
}

test "a label after @ is a bad line except in a move, and so is an empty one" with scenarios {
  with_store(:empty, () => {
    sharing =
      "ana/a: begin\nana/a: write yaku = water\nana/a: share yaku @bruno/later\nana/a: commit"
    first = run_command("store", input: sharing)
    expect first.exit_code == 2 and first.stdout == "ana/a: began\nana/a: drafted yaku r1\n"
    expect first.stderr.starts_with("pirwa: line 3: expected an editor's name")

    second = run_command("store", input: "ana/a: status\nana/a: move yaku @ana/\nana/a: commit")
    expect second.exit_code == 2
    expect second.stdout == "ana/a: editing\nana/a: draft yaku r1 = water\n"
    expect second.stderr.starts_with("pirwa: line 2: expected `EDITOR` or `EDITOR/LABEL`")
  })
}

test "a request begins with the notices of all its editor's transactions, oldest first"
    with scenarios {
  script = """
    ana/a: begin
    ana/a: read yaku @bruno
    ana/b: begin
    ana/b: read inti @carla
    ana/b: read yaku @bruno
    bruno: write yaku = unu
    carla: write killa = moon
    carla: share killa @ana
    carla: withdraw inti
    """
  with_store(three_drafts_and(script), () => check_dialogue("""
    > ana/c: resume
    ana/a: notice: yaku @bruno has changed, so review it
    ana/b: notice: yaku @bruno has changed, so review it
    ana: notice: you're invited to read killa @carla
    ana/b: notice: inti @carla was withdrawn, so review your work
    ana/c: refused: you have no open transaction, so begin one
    > ana/a: abort
    ana/a: aborted
    """))
}

test "what a commit means for its editor's other transactions is told at their next request"
    with scenarios {
  script = "ana/b: begin\nana/b: read wasi @ana\nana/b: commit"
  with_store(three_drafts_and(script), () => check_dialogue("""
    > ana: commit
    ana: committed
    ana: that let ana/b commit
    > ana: begin
    ana/b: notice: committed
    ana: began
    """))
}

test "a moved draft takes its readers with it, and holds up nobody else" with scenarios {
  with_store(:empty, () => {
    check_dialogue("""
      > bruno: begin
      bruno: began
      > bruno: write unu = water (Cusco)
      bruno: drafted unu r1
      > bruno: write inti = sun; Ancash form to be checked
      bruno: drafted inti r2
      > bruno: share unu @ana
      bruno: shared unu with ana
      > bruno: share inti @dora
      bruno: shared inti with dora
      > ana: begin
      ana: notice: you're invited to read unu @bruno
      ana: began
      > ana: read unu @bruno
      ana: unu @bruno r1 = water (Cusco)
      > ana: write yaku = water; see unu
      ana: drafted yaku r3
      > ana: commit
      ana: waiting for bruno
      > dora: begin
      dora: notice: you're invited to read inti @bruno
      dora: began
      > dora: read inti @bruno
      dora: inti @bruno r2 = sun; Ancash form to be checked
      > dora: write p'unchaw = day; see inti
      dora: drafted p'unchaw r4
      > dora: commit
      dora: waiting for bruno
      > bruno: move inti @Bruno/Later
      bruno: moved inti to bruno/later
      > dora: status
      dora: waiting for bruno/later
      dora: draft p'unchaw r4 = day; see inti
      dora: read inti @bruno r2
      > bruno: commit
      bruno: committed
      bruno: that let ana commit
      > bruno: status
      bruno: no open transaction
      bruno: also open: bruno/later
      > groups
      group of bruno/later; bruno/later still editing
      group of dora; after bruno/later
      > entries
      unu r1 by bruno = water (Cusco)
      yaku r3 by ana = water; see unu
      """)

    check_dialogue("""
      > bruno/later: status
      bruno/later: editing
      bruno/later: draft inti r2 @dora = sun; Ancash form to be checked
      > bruno/later: write inti = sun; in Ancash, also rupay
      bruno/later: drafted inti r5
      > dora: review
      dora: notice: inti @bruno has changed, so review it
      dora: inti @bruno r5 = sun; in Ancash, also rupay
      > dora: commit
      dora: waiting for bruno/later
      > bruno/later: commit
      bruno/later: committed
      bruno/later: that let dora commit
      > show inti
      inti r5 by bruno = sun; in Ancash, also rupay
      > history
      commit 1: bruno wrote unu r1; read nothing
      commit 2: ana wrote yaku r3; read unu r1
      commit 3: bruno/later wrote inti r5; read nothing
      commit 4: dora wrote p'unchaw r4; read inti r5
      """)
  })
}

test "a moved draft takes its transaction's readings with it" with scenarios {
  with_store(:empty, () => check_dialogue("""
    > carla: begin
    carla: began
    > carla: write wasi = house
    carla: drafted wasi r1
    > carla: commit
    carla: committed
    > bruno: begin
    bruno: began
    > bruno: write unu = water
    bruno: drafted unu r2
    > bruno: share unu @ana
    bruno: shared unu with ana
    > ana: begin
    ana: notice: you're invited to read unu @bruno
    ana: began
    > ana: read unu @bruno
    ana: unu @bruno r2 = water
    > ana: read wasi
    ana: wasi r1 by carla = house
    > ana: write yaku = water; see unu
    ana: drafted yaku r3
    > ana: move yaku @ana/q´ipa
    ana: moved yaku to ana/q'ipa
    > ana: status
    ana: editing
    ana: read unu @bruno r2
    ana: read wasi r1
    ana: also open: ana/q'ipa
    > ana: abort
    ana: aborted
    > ana/q'ipa: commit
    ana/q'ipa: waiting for bruno
    > bruno: write unu = water (Cusco)
    bruno: drafted unu r4
    > bruno: write para = rain
    bruno: drafted para r5
    > bruno: share para @ana
    bruno: shared para with ana
    > ana/new: begin
    ana/q'ipa: notice: unu @bruno has changed, so review it
    ana: notice: you're invited to read para @bruno
    ana/new: began
    > ana/new: write wasi = house, home
    ana/new: drafted wasi r6
    > ana/new: review
    ana/new: wasi r1 by carla = house
    > ana/new: commit
    ana/new: committed
    > ana/q'ipa: commit
    ana/q'ipa: notice: wasi has a new finished entry, so review it
    ana/q'ipa: refused: you have to review unu @bruno and wasi
    > ana/q'ipa: review
    ana/q'ipa: unu @bruno r4 = water (Cusco)
    ana/q'ipa: wasi r6 by ana = house, home
    > ana/q'ipa: commit
    ana/q'ipa: waiting for bruno
    > bruno: commit
    bruno: committed
    bruno: that let ana/q'ipa commit
    > ana: status
    ana/q'ipa: notice: committed
    ana: no open transaction
    """))
}

test "an editor's transactions can form a circle, and a move drops a reading of its draft"
    with scenarios {
  with_store(:empty, () => check_dialogue("""
    > ana: begin
    ana: began
    > ana: write yaku = water; see unu
    ana: drafted yaku r1
    > ana/b: begin
    ana/b: began
    > ana/b: write unu = water; see yaku
    ana/b: drafted unu r2
    > ana: read yaku @ana
    ana: refused: that's your own draft
    > ana/b: share unu @ana
    ana/b: refused: that's your own draft
    > ana: read unu @ana
    ana: unu @ana r2 = water; see yaku
    > ana/b: read yaku @ana
    ana/b: yaku @ana r1 = water; see unu
    > groups
    group of ana and ana/b; ana and ana/b still editing
    > ana/b: commit
    ana/b: waiting for ana
    > ana: commit
    ana: committed together with ana/b
    > ana: begin
    ana/b: notice: committed together with ana
    ana: began
    > ana: write inti = sun
    ana: drafted inti r3
    > ana/b: begin
    ana/b: began
    > ana/b: write killa = moon
    ana/b: drafted killa r4
    > ana/b: read inti @ana
    ana/b: inti @ana r3 = sun
    > ana: read killa @ana
    ana: killa @ana r4 = moon
    > ana: move inti @ana/b
    ana: moved inti to ana/b
    > ana/b: status
    ana/b: editing
    ana/b: draft inti r3 = sun
    ana/b: draft killa r4 = moon
    ana/b: also open: ana
    > ana: commit
    ana: waiting for ana/b
    > ana/b: abort
    ana/b: aborted
    > ana/b: status
    ana: notice: killa @ana was withdrawn, so review your work
    ana/b: no open transaction
    ana/b: also open: ana
    """))
}

test "a draft that's moved into its reader and out again isn't waited for" with scenarios {
  with_store(:empty, () => check_dialogue("""
    > ana: begin
    ana: began
    > ana: write yaku = water
    ana: drafted yaku r1
    > ana: write unu = water (Cusco)
    ana: drafted unu r2
    > ana/b: begin
    ana/b: began
    > ana/b: read yaku @ana
    ana/b: yaku @ana r1 = water
    > ana: move yaku @ana/b
    ana: moved yaku to ana/b
    > ana/b: move yaku @ana
    ana/b: moved yaku to ana
    > ana: write yaku = water; liquid
    ana: drafted yaku r3
    > ana/b: commit
    ana/b: committed
    """))
}

test "a refused move gives the first reason, and changes nothing" with scenarios {
  with_store(:empty, () => check_dialogue("""
    > ana: move yaku @ana/b
    ana: refused: you have no open transaction, so begin one
    > ana: begin
    ana: began
    > ana: move yaku @bruno
    ana: refused: you have no draft of yaku
    > ana: write yaku = water
    ana: drafted yaku r1
    > ana: move yaku @ana
    ana: refused: ana isn't another transaction of yours
    > ana: move yaku @bruno/b
    ana: refused: bruno/b isn't another transaction of yours
    > ana/b: begin
    ana/b: began
    > ana/b: write yaku = rain
    ana/b: refused: your draft of yaku is in ana
    > ana/b: share yaku @bruno
    ana/b: refused: your draft of yaku is in ana
    > ana/b: withdraw yaku
    ana/b: refused: your draft of yaku is in ana
    > ana/b: move yaku @ana/c
    ana/b: refused: your draft of yaku is in ana
    > ana/b: write unu = water (Cusco)
    ana/b: drafted unu r2
    > ana/b: read yaku @ana
    ana/b: yaku @ana r1 = water
    > ana/b: commit
    ana/b: refused: a move or withdrawal was refused, so check your drafts and ask again
    > ana/b: commit
    ana/b: waiting for ana
    > ana/b: move unu @ana
    ana/b: refused: you're waiting to commit, so resume first
    > ana: move yaku @ana/b
    ana: refused: ana/b has to resume first
    > ana: write yaku = water; liquid
    ana: drafted yaku r3
    > ana: move yaku @ana/b
    ana/b: notice: yaku @ana has changed, so review it
    ana: refused: ana/b has to review first
    > ana/b: move unu @ana/c
    ana/b: refused: you have to review yaku @ana
    > ana/b: review
    ana/b: yaku @ana r3 = water; liquid
    > ana/b: move unu @ana
    ana/b: moved unu to ana
    > ana: status
    ana: editing
    ana: draft unu r2 = water (Cusco)
    ana: draft yaku r3 = water; liquid
    ana: also open: ana/b
    """))
}

test "an unshare with no colleague, or with a label, is a bad line" with scenarios {
  with_store(:empty, () => {
    sharing = "bruno: begin\nbruno: write inti = sun\nbruno: share inti @ana"
    expect run_command("store", input: "{sharing}\nbruno: unshare inti\nbruno: commit\n")
      == CommandResult {
        exit_code: 2,
        stdout: "bruno: began\nbruno: drafted inti r1\nbruno: shared inti with ana\n",
        stderr: "pirwa: line 4: expected `unshare HEADWORD @EDITOR`\n",
      }

    second = run_command("store", input: "bruno: status\nbruno: unshare inti @ana/b\nbruno: commit")
    expect second.exit_code == 2
    expect second.stdout == "bruno: editing\nbruno: draft inti r1 @ana = sun\n"
    expect second.stderr.starts_with("pirwa: line 2: expected an editor's name")
  })
}

test "a = in a headword is a bad line, and overwrites no other draft" with scenarios {
  with_store(:empty, () => {
    clitic =
      "ana: begin\nana: write wasi = house\nana: write wasi=mi = it is a house\nana: commit\n"
    expect run_command("store", input: clitic) == CommandResult {
      exit_code: 2,
      stdout: "ana: began\nana: drafted wasi r1\n",
      stderr: "pirwa: line 3: expected a headword, with no `=` or `@` in it\n",
    }

    others = """
      ana: write yaku=water
      ana: write unu = water; unu=mi = it is water
      ana: write inti =sun
      ana: status
      ana: write wasi =mi = it is a house
      ana: commit
      """
    result = run_command("store", input: others)
    expect result.exit_code == 2 and result.stderr.starts_with("pirwa: line 5: expected a headword")
    expect result.stdout.lines() == [
      "ana: drafted yaku r2",
      "ana: drafted unu r3",
      "ana: drafted inti r4",
      "ana: editing",
      "ana: draft inti r4 = sun",
      "ana: draft unu r3 = water; unu=mi = it is water",
      "ana: draft wasi r1 = house",
      "ana: draft yaku r2 = water",
    ]
  })
}

test "a refused move blocks that transaction's next commit, and no other's" with scenarios {
  with_store(:empty, () => check_dialogue("""
    > bruno: begin
    bruno: began
    > bruno: write unu = water
    bruno: drafted unu r1
    > bruno: write inti = sun; to be checked
    bruno: drafted inti r2
    > bruno/b: begin
    bruno/b: began
    > bruno/b: write killa = moon
    bruno/b: drafted killa r3
    > bruno: move inti @later
    bruno: refused: later isn't another transaction of yours
    > bruno/b: commit
    bruno/b: committed
    > bruno: commit
    bruno: refused: a move or withdrawal was refused, so check your drafts and ask again
    > entries
    killa r3 by bruno = moon
    > bruno: move inti @bruno/later
    bruno: moved inti to bruno/later
    > bruno: commit
    bruno: committed
    > entries
    killa r3 by bruno = moon
    unu r1 by bruno = water
    """))
}

test "a refused withdrawal blocks one commit, after its other refusals, and only in its run"
    with scenarios {
  with_store(:empty, () => {
    check_dialogue("""
      > ana: begin
      ana: began
      > ana: write t'anta = bread; to be checked
      ana: drafted t'anta r1
      > ana: write yaku = water
      ana: drafted yaku r2
      > carla: begin
      carla: began
      > carla: write yaku = rain
      carla: drafted yaku r3
      > carla: commit
      carla: committed
      > ana: withdraw tanta
      ana: notice: yaku has a new finished entry, so review it
      ana: refused: you have no draft of tanta
      > ana: move t'anta @ana/b
      ana: refused: you have to review yaku
      > ana: commit
      ana: refused: you have to review yaku
      > ana: review
      ana: yaku r3 by carla = rain
      > ana: withdraw t'anta
      ana: withdrew t'anta
      > ana: commit
      ana: refused: a move or withdrawal was refused, so check your drafts and ask again
      > ana: commit
      ana: committed
      > dora: begin
      dora: began
      > dora: write inti = sun
      dora: drafted inti r4
      > dora: withdraw killa
      dora: refused: you have no draft of killa
      """)

    check_dialogue("""
      > dora: commit
      dora: committed
      > entries
      inti r4 by dora = sun
      yaku r2 by ana = water
      """)
  })
}

test "the commit that follows any refused move or withdrawal in a run changes nothing" (
  seed: u32,
  more: List<Step>,
) with scenarios {
  steps = moving_steps(seed, 15) + more.map(step => step.among_four())
  look = "show before\nentries\ngroups\nhistory\nshow after"
  with_store(:empty, () => {
    output = play(steps.map(step => "{step.line("text")}\n{look}\n").join(""))
    parts = output.split_text("after has no finished entry\n").list()
    var stumbled = Set<Name>(), earlier = ""
    for at, step in steps {
      (reply, some(listings)) =
        parts[at].cut_text("before has no finished entry\n") else panic("it was asked for")
      is_refused = reply.contains(": refused: ")
      if step.move is :move_to(_, _) | :withdraw(_) and is_refused { stumbled.add(step.name()) }
      if step.move is :commit and stumbled.has(step.name()) {
        expect is_refused and listings == earlier
        stumbled.swap_remove(step.name())
      }

      earlier = copy listings
    }
  })
}

test "a hold outlasts an abort, and another run's commit and compacting" with scenarios {
  with_store(:empty, () => {
    ana = start_command("store")
    say(ana, "ana: withdraw inti", "ana: refused: you have no open transaction, so begin one")
    expect play("ana: begin\nana: commit\nana: begin") == "ana: began\nana: committed\nana: began\n"
    pad_journal()
    _ = play(compacting)
    expect journal_size() < 2_000

    say(ana, "ana: abort\nana: begin\nana: commit", "so check your drafts and ask again")
    say(ana, "ana: commit", "ana: committed")
    ana.close_input()
    expect ana.wait_for_exit(1s) == 1
  })
}
