// A refused move or withdrawal gets its transaction's next commit refused.
import server/scenarios { start_command }
import /src/testing/dialogues {
  check_dialogue, compacting, journal_size, pad_journal, play, say, with_store,
}
import /src/testing/sessions { moving_steps }
import /src/testing/steps { Name, Step }

test "a refused move blocks that transaction's next commit, and no other's" with scenarios {
  with_store(:empty, () => check_dialogue("""
    > bruno: begin
    bruno: began
    > bruno: write unu = water
    bruno: drafted unu r1
    > bruno: write inti = sun; to be checked
    bruno: drafted inti r2
    > bruno/b: begin
    bruno/b: began
    > bruno/b: write killa = moon
    bruno/b: drafted killa r3
    > bruno: move inti @later
    bruno: refused: later isn't another transaction of yours
    > bruno/b: commit
    bruno/b: committed
    > bruno: commit
    bruno: refused: a move or withdrawal was refused, so check your drafts and ask again
    > entries
    killa r3 by bruno = moon
    > bruno: move inti @bruno/later
    bruno: moved inti to bruno/later
    > bruno: commit
    bruno: committed
    > entries
    killa r3 by bruno = moon
    unu r1 by bruno = water
    """))
}

test "a refused withdrawal blocks one commit, after its other refusals, and only in its run"
    with scenarios {
  with_store(:empty, () => {
    check_dialogue("""
      > ana: begin
      ana: began
      > ana: write t'anta = bread; to be checked
      ana: drafted t'anta r1
      > ana: write yaku = water
      ana: drafted yaku r2
      > carla: begin
      carla: began
      > carla: write yaku = rain
      carla: drafted yaku r3
      > carla: commit
      carla: committed
      > ana: withdraw tanta
      ana: notice: yaku has a new finished entry, so review it
      ana: refused: you have no draft of tanta
      > ana: move t'anta @ana/b
      ana: refused: you have to review yaku
      > ana: commit
      ana: refused: you have to review yaku
      > ana: review
      ana: yaku r3 by carla = rain
      > ana: withdraw t'anta
      ana: withdrew t'anta
      > ana: commit
      ana: refused: a move or withdrawal was refused, so check your drafts and ask again
      > ana: commit
      ana: committed
      > dora: begin
      dora: began
      > dora: write inti = sun
      dora: drafted inti r4
      > dora: withdraw killa
      dora: refused: you have no draft of killa
      """)

    check_dialogue("""
      > dora: commit
      dora: committed
      > entries
      inti r4 by dora = sun
      yaku r2 by ana = water
      """)
  })
}

test "a withdrawal that's refused before its transaction begins still blocks its commit"
    with scenarios {
  with_store(:empty, () => check_dialogue("""
    > ana: withdraw inti
    ana: refused: you have no open transaction, so begin one
    > ana: commit
    ana: refused: you have no open transaction, so begin one
    > ana: begin
    ana: began
    > ana: abort
    ana: aborted
    > ana: begin
    ana: began
    > ana: write inti = sun
    ana: drafted inti r1
    > ana: commit
    ana: refused: a move or withdrawal was refused, so check your drafts and ask again
    > show inti
    inti has no finished entry
    > ana: commit
    ana: committed
    """))
}

test "the commit that follows any refused move or withdrawal in a run changes nothing" (
  seed: u32,
  more: List<Step>,
) with scenarios {
  steps = moving_steps(seed, 15) + more.map(step => step.among_four())
  look = "show before\nentries\ngroups\nhistory\nshow after"
  with_store(:empty, () => {
    output = play(steps.map(step => "{step.line("text")}\n{look}\n").join(""))
    parts = output.split_text("after has no finished entry\n").list()
    var blocked = Set<Name>(), earlier = ""
    for at, step in steps {
      (reply, some(listings)) =
        parts[at].cut_text("before has no finished entry\n") else panic("it was asked for")
      is_refused = reply.contains(": refused: ")
      if step.request is :move(_, _) | :withdraw(_) and is_refused { blocked.add(step.name()) }
      if step.request is :commit and blocked.has(step.name()) {
        expect is_refused and listings == earlier
        blocked.swap_remove(step.name())
      }

      earlier = copy listings
    }
  })
}

test "a block outlasts an abort, and another run's commit and compacting" with scenarios {
  with_store(:empty, () => {
    ana = start_command("store")
    say(ana, "ana: withdraw inti", "ana: refused: you have no open transaction, so begin one")
    expect play("ana: begin\nana: commit\nana: begin") == "ana: began\nana: committed\nana: began\n"
    pad_journal()
    _ = play(compacting)
    expect journal_size() < 2_000

    say(ana, "ana: abort\nana: begin\nana: commit", "so check your drafts and ask again")
    say(ana, "ana: commit", "ana: committed")
    ana.close_input()
    expect ana.wait_for_exit(1s) == 1
  })
}
