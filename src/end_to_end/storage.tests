// The journal: what survives kills and faults, runs at the same time, damage and compacting.
import tasks
import server/scenarios {
  CommandResult, check_all_or_nothing, check_concurrent, power_loss, read_file_bytes, remove_file,
  run_command, start_command, write_file,
}
import /src/testing/dialogues {
  check_dialogue, compacting, journal_size, pad_journal, play, say, with_store,
}
import /src/testing/sessions { busy_steps, moving_steps, with_unsharing }
import /src/testing/steps { Name, Step }

// ## Kills and faults

test "open sessions see each other's work, which survives a kill and a power cut" with scenarios {
  with_store(:empty, () => {
    ana = start_command("store")
    bruno = start_command("store")
    say(ana, "ana: begin", "ana: began")
    say(bruno, "bruno: begin", "bruno: began")
    say(ana, "ana: write wasi = house", "ana: drafted wasi r1")
    say(bruno, "bruno: write yaku = water", "bruno: drafted yaku r2")
    say(ana, "ana: commit", "ana: committed")
    say(bruno, "show wasi", "wasi r1 by ana = house")

    ana.signal(:kill)
    bruno.signal(:kill)
    power_loss()
    expect play("entries\nbruno: status")
      == "wasi r1 by ana = house\nbruno: editing\nbruno: draft yaku r2 = water\n"
  })
}

// Plays each step in a run of its own. A refused move or withdrawal only blocks a commit in its own
// run, so that commit's run begins with another, whose refusal is left out.
fn play_apart(steps: [Step]) -> Text {
  var output = "", blocked = Set<Name>()
  for step in steps {
    name = step.name().spelled()
    reply = if step.request is :commit and blocked.has(step.name()) {
      var lines = play("{name}: withdraw nothing\n{name}: commit").lines().map(line => "{line}\n")
      _ = lines.remove(lines.size - 2)
      lines.join("")
    } else {
      play(step.line("text"))
    }

    if reply.ends_with("check your drafts and ask again\n") { blocked.swap_remove(step.name()) }
    if step.request is :move(_, _) | :withdraw(_) and reply.contains(": refused: ") {
      blocked.add(step.name())
    }

    output.add(reply)
  }

  output
}

test "a script gives the same replies whole as it does with a restart after each line"
    with scenarios {
  seed = each(u32(1), u32(2), u32(3))
  steps =
    each(busy_steps(seed, 40), moving_steps(seed, 20), with_unsharing(seed, busy_steps(seed, 40)))
  listings: List<Text> = ["entries", "groups", "history"]
  lines = steps.map(step => step.line("text")) + listings
  with_store(:empty, () => {
    expect run_command("whole", input: lines.join("\n")).stdout
      == play_apart(steps) + listings.map(line => play(line)).join("")
  })
}

test "whatever fails, a turn is saved whole or not at all" with scenarios {
  set_time_limit(120s)
  with_store(:empty, () => {
    write_file("look", "entries\nana: status\n")
    if each(false, true) {
      _ = play("bruno: begin\nbruno: write yaku = water\nbruno: commit\n")
    }

    check_all_or_nothing(
      "store",
      input: "ana: begin\nana: write wasi = house\nana: write inti = sun\n",
      reads: ["store look"],
    )
  })
}

// Ana and Bruno have read each other's drafts, Carla has read Ana's, and only Bruno isn't waiting.
const nearly_ready = """
  ana: begin
  ana: write wasi = house
  ana: share wasi @bruno @carla
  bruno: begin
  bruno: write yaku = water
  bruno: share yaku @ana
  carla: begin
  carla: write inti = sun
  ana: read yaku @bruno
  bruno: read wasi @ana
  carla: read wasi @ana
  ana: commit
  carla: commit
  """

test "whatever fails, a circle and its readers commit together or not at all" with scenarios {
  with_store(:after(nearly_ready), () => {
    write_file("look", "entries\ngroups\nhistory\n")
    check_all_or_nothing("store", input: "bruno: commit\n", reads: ["store look"])
  })
}

test "whatever fails, editors who act at once keep to the rules" with scenarios {
  with_store(:after(nearly_ready), () => {
    scripts = ["bruno: commit\n", "ana: resume\nana: write wasi = home\nana: commit\n"]
    replies = simulate(() => tasks.map_index(2, index => play(scripts[index])))
    power_loss()

    // Only Bruno's commit can finish anything, and only if it came before Ana's change.
    entries = play("entries")
    all = "inti r3 by carla = sun\nwasi r1 by ana = house\nyaku r2 by bruno = water\n"
    expect entries == all or entries == "no finished entries\n"
    if replies[0].contains("bruno: committed") { expect entries == all }
    if replies[1].contains("ana: drafted wasi r4") {
      expect entries != all
      expect play("carla: commit").ends_with("carla: refused: you have to review wasi @ana\n")
    }
  })
}

// Bruno's inti may rest on Carla's killa, and Ana is waiting for it.
const ready_to_move = """
  carla: begin
  carla: write killa = moon
  carla: share killa @bruno
  bruno: begin
  bruno: read killa @carla
  bruno: write inti = sun; see killa
  bruno: share inti @ana
  ana: begin
  ana: read inti @bruno
  ana: commit
  """

test "whatever fails, a draft is moved with its readings and readers, or not at all"
    with scenarios {
  with_store(:after(ready_to_move), () => {
    write_file("look", "bruno: status\nbruno/later: status\nana: status\ngroups\n")
    check_all_or_nothing("store", input: "bruno: move inti @bruno/later\n", reads: ["store look"])
  })
}

// Ana has read Bruno's inti, which has changed since. Carla has yet to hear that she's invited.
const ready_to_unshare = """
  bruno: begin
  bruno: write inti = sun
  bruno: share inti @ana @carla @dora
  ana: begin
  ana: read inti @bruno
  bruno: write inti = secret
  """

test "whatever fails, all the invitations on a line are taken back or none is" with scenarios {
  with_store(:after(ready_to_unshare), () => {
    write_file("look", "bruno: status\n")
    check_all_or_nothing("store", input: "bruno: unshare inti @ana @carla\n", reads: ["store look"])
  })
}

test "whatever fails, an invitation that's reported as taken back stays so" with scenarios {
  with_store(:after(ready_to_unshare), () => {
    reply = simulate(() => play("bruno: unshare inti @ana @carla\n"))
    power_loss()
    if reply.contains("stopped sharing") {
      check_dialogue("""
        > ana: review
        ana: notice: inti @bruno has changed, so review it
        ana: inti @bruno is no longer shared with you, so ask bruno to share it
        > carla: read inti @bruno
        carla: refused: bruno has no draft of inti that's shared with you
        """)
    }
  })
}

// ## Runs at the same time

test "two runs at once act as if one ran after the other" with scenarios {
  with_store(:empty, () => {
    write_file("look", "ana: status\nbruno: status\n")
    if each(false, true) { _ = play("carla: begin\n") }
    check_concurrent(
      "store",
      "store",
      reads: ["store look"],
      first_input: "ana: begin\nana: write wasi = house\n",
      second_input: "bruno: begin\nbruno: write wasi = home\n",
    )
  })
}

test "a move at the same time as a change or another move acts as if one came first"
    with scenarios {
  with_store(:after(ready_to_move), () => {
    write_file("look", "groups\nbruno: status\nbruno/later: status\nbruno/b: status\n")
    check_concurrent(
      "store",
      "store",
      reads: ["store look"],
      first_input: "bruno: move inti @bruno/later\n",
      second_input: each("carla: write killa = month\n", "bruno: move inti @bruno/b\n"),
    )
  })
}

test "an unshare at the same time as a review or another unshare acts as if one came first"
    with scenarios {
  with_store(:after(ready_to_unshare), () => {
    write_file("look", "bruno: status\n")
    check_concurrent(
      "store",
      "store",
      reads: ["store look"],
      first_input: "bruno: unshare inti @ana @carla\n",
      second_input: each("ana: review\n", "carla: begin\n", "bruno: unshare inti @carla @dora\n"),
    )
  })
}

// ## Damage

test "a torn write is dropped, and reported" with scenarios {
  with_store(:after("ana: begin\n"), () => {
    write_file("store/journal", (read_file_bytes("store/journal") else panic("saved")) + [9, 0, 0])
    expect run_command("store", input: "ana: write wasi = house\n") == CommandResult {
      stdout: "ana: drafted wasi r1\n",
      stderr: "pirwa: dropping an unfinished write of 3 bytes\n",
    }

    expect play("ana: status") == "ana: editing\nana: draft wasi r1 = house\n"
  })
}

test "a damaged journal is refused, and left as it is" with scenarios {
  with_store(:after("ana: begin\n"), () => {
    var journal = read_file_bytes("store/journal") else panic("saved")
    at = each(0, 20, journal.size - 1)
    _ = play("ana: write wasi = house\n")
    journal = read_file_bytes("store/journal") else panic("saved")
    journal[at] ^= 1
    write_file("store/journal", journal)

    result = run_command("store", input: "ana: commit\n")
    expect result.exit_code == 3 and result.stdout == ""
    expect result.stderr.starts_with("pirwa: the journal is damaged at byte ")
    expect read_file_bytes("store/journal") == journal
  })
}

test "a file that isn't a journal is refused as damaged" with scenarios {
  with_store(:saved(copy "yaku = water\nunu = water (Cusco)\n".bytes), () => {
    expect run_command("store", input: "entries\n")
      == CommandResult { exit_code: 3, stderr: "pirwa: the journal is damaged at byte 0\n" }
  })
}

test "a journal whose damage reaches its end is refused, and not cut back" with scenarios {
  with_store(:empty, () => {
    for word in ["wasi", "yaku", "inti"] {
      _ = play("ana: begin\nana: write {word} = {word} txt\nana: commit\n")
    }

    saved = read_file_bytes("store/journal") else panic("saved")
    at = saved.find_bytes("yaku txt") else panic("it was written")
    journal = each(
      saved.replace("yaku txt", "yaku text"),  // Every later record has moved.
      saved[..at] + List.filled(saved.size - at, u8(0)),
      copy saved.replace("inti txt", "inti TXT")[..saved.size - 1],
    )

    write_file("store/journal", journal)
    result = run_command("store", input: "entries\n")
    expect result.exit_code == 3 and result.stdout == ""
    expect result.stderr.starts_with("pirwa: the journal is damaged at byte ")
    expect read_file_bytes("store/journal") == journal
  })
}

test "an open session stops if its journal is removed, or an older one is put back" with scenarios {
  with_store(:after("ana: begin\n"), () => {
    backup = read_file_bytes("store/journal") else panic("saved")
    ana = start_command("store")
    say(ana, "ana: write wasi = house\nana: commit", "ana: committed")

    is_removed = each(true, false)
    if is_removed { remove_file("store/journal") } else { write_file("store/journal", backup) }
    ana.type_text("show wasi\n")
    ana.close_input()
    expect ana.wait_for_exit(1s) == 3
    expect ana.stdout() == "ana: drafted wasi r1\nana: committed\n"
    expect read_file_bytes("store/journal") == if is_removed { none } else { backup }
  })
}

// ## Compacting

test "compacting shrinks the journal, and an open session carries on" with scenarios {
  with_store(:after("ana: begin\nana: write wasi = home\nana: share wasi @bruno\n"), () => {
    bruno = start_command("store")
    say(bruno, "bruno: begin\nbruno: read wasi @ana", "bruno: wasi @ana r1 = home")
    pad_journal()
    _ = play(compacting)
    expect journal_size() < 2_000

    say(bruno, "bruno: commit", "so review it\nbruno: refused: you have to review wasi @ana")
    bruno.close_input()
    expect bruno.wait_for_exit(1s) == 1
  })
}

test "whatever fails, compacting loses nothing" with scenarios {
  with_store(:after("ana: begin\nana: write yaku = water\nana: commit\nana: begin\n"), () => {
    write_file("look", "entries\nana: status\n")
    pad_journal()
    check_all_or_nothing("store", input: compacting, reads: ["store look"])
  })
}

test "whatever fails, what a run reports after it has compacted survives" with scenarios {
  with_store(:after("ana: begin\n"), () => {
    pad_journal()

    // The commit waits for the read's receipt, so it's in the turn after the compacting.
    reply = simulate(() => play("{compacting}ana: read yaku\nana: commit\n"))
    power_loss()
    after = run_command("store", input: "history\n")
    expect after.exit_code == 0
    if reply.contains("ana: committed") { expect after.stdout.contains("ana wrote wasi") }
  })
}

test "a run that comes during compacting loses nothing" with scenarios {
  with_store(:after("ana: begin\n"), () => {
    write_file("look", "ana: status\nbruno: status\n")
    pad_journal()
    check_concurrent(
      "store",
      "store",
      reads: ["store look"],
      first_input: compacting,
      second_input: "bruno: begin\n",
    )
  })
}
