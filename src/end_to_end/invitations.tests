// Sharing drafts, and taking invitations back.
import server/scenarios { start_command }
import /src/testing/dialogues { check_dialogue, play, three_drafts_and, with_store }

test "an invitation is to one draft, and a missing draft looks like a private one" with scenarios {
  script = "ana: write killa = moon"
  with_store(three_drafts_and(script), () => check_dialogue("""
    > bruno: read killa @ana
    bruno: refused: ana has no draft of killa that's shared with you
    > bruno: read nina @ana
    bruno: refused: ana has no draft of nina that's shared with you
    > ana: share killa @bruno @ana
    ana: refused: that's your own draft
    > ana: share killa @bruno
    ana: shared killa with bruno
    > bruno: read killa @ana
    bruno: notice: you're invited to read killa @ana
    bruno: killa @ana r4 = moon
    """))
}

test "a refused share gives the first reason, and invites nobody" with scenarios {
  with_store(:empty, () => check_dialogue("""
    > ana: share yaku @bruno @ana
    ana: refused: that's your own draft
    > ana: share yaku @bruno
    ana: refused: you have no open transaction, so begin one
    > ana: begin
    ana: began
    > ana: share yaku @ana
    ana: refused: that's your own draft
    > ana: share yaku @bruno
    ana: refused: you have no draft of yaku
    > ana: write yaku = water
    ana: drafted yaku r1
    > ana: share yaku @bruno @ana
    ana: refused: that's your own draft
    > bruno: begin
    bruno: began
    > ana: status
    ana: editing
    ana: draft yaku r1 = water
    > ana: commit
    ana: committed
    """))
}

// ## Taking invitations back

test "an invitation is taken back quietly, and can be given again" with scenarios {
  with_store(:empty, () => {
    check_dialogue("""
      > bruno: begin
      bruno: began
      > bruno: write inti = sun
      bruno: drafted inti r1
      > bruno: write unu = water (Cusco)
      bruno: drafted unu r2
      > bruno: share inti @ana @carla
      bruno: shared inti with ana and carla
      > bruno: share unu @ana
      bruno: shared unu with ana
      > ana: begin
      ana: notice: you're invited to read inti @bruno
      ana: notice: you're invited to read unu @bruno
      ana: began
      > carla: begin
      carla: notice: you're invited to read inti @bruno
      carla: began
      > carla: read inti @bruno
      carla: inti @bruno r1 = sun
      > carla: commit
      carla: waiting for bruno
      > bruno: unshare inti @ana
      bruno: stopped sharing inti with ana
      > ana: read inti @bruno
      ana: refused: bruno has no draft of inti that's shared with you
      > ana: read unu @bruno
      ana: unu @bruno r2 = water (Cusco)
      > carla: status
      carla: waiting for bruno
      carla: read inti @bruno r1
      > bruno: status
      bruno: editing
      bruno: draft inti r1 @carla = sun
      bruno: draft unu r2 @ana = water (Cusco)
      """)

    check_dialogue("""
      > ana/b: begin
      ana/b: began
      > ana/b: read inti @bruno
      ana/b: refused: bruno has no draft of inti that's shared with you
      > bruno: share inti @ana
      bruno: shared inti with ana
      > ana/b: read inti @bruno
      ana: notice: you're invited to read inti @bruno
      ana/b: inti @bruno r1 = sun
      > bruno: commit
      bruno: committed
      bruno: that let carla commit
      > entries
      inti r1 by bruno = sun
      unu r2 by bruno = water (Cusco)
      """)
  })
}

test "the notice of an invitation that's taken back is never printed" with scenarios {
  with_store(:empty, () => check_dialogue("""
    > bruno: begin
    bruno: began
    > bruno: write inti = sun
    bruno: drafted inti r1
    > bruno: write killa = moon
    bruno: drafted killa r2
    > bruno: share inti @ana @dora @ch'aska
    bruno: shared inti with ana, ch'aska and dora
    > bruno: share killa @ana @dora
    bruno: shared killa with ana and dora
    > bruno: unshare inti @Dora @ch’aska @ana @dora
    bruno: stopped sharing inti with ana, ch'aska and dora
    > bruno: share inti @dora
    bruno: shared inti with dora
    > ana: begin
    ana: notice: you're invited to read killa @bruno
    ana: began
    > ch'aska: begin
    ch'aska: began
    > dora: begin
    dora: notice: you're invited to read killa @bruno
    dora: notice: you're invited to read inti @bruno
    dora: began
    """))
}

test "a refused unshare gives the first reason, and takes back nothing" with scenarios {
  with_store(:empty, () => check_dialogue("""
    > bruno: unshare inti @bruno
    bruno: refused: that's your own draft
    > bruno: unshare inti @ana
    bruno: refused: you have no open transaction, so begin one
    > bruno: begin
    bruno: began
    > bruno: unshare inti @ana
    bruno: refused: you have no draft of inti
    > bruno: write inti = sun
    bruno: drafted inti r1
    > bruno: share inti @ana @eloy
    bruno: shared inti with ana and eloy
    > bruno: unshare inti @dora @ana @carla
    bruno: refused: inti isn't shared with carla and dora
    > bruno: unshare inti @ana @dora @bruno
    bruno: refused: that's your own draft
    > bruno/later: begin
    bruno/later: began
    > bruno/later: unshare inti @dora
    bruno/later: refused: your draft of inti is in bruno
    > ana: begin
    ana: notice: you're invited to read inti @bruno
    ana: began
    > ana: unshare inti @eloy
    ana: refused: you have no draft of inti
    > bruno: unshare inti @eloy
    bruno: stopped sharing inti with eloy
    > bruno: unshare inti @eloy
    bruno: refused: inti isn't shared with eloy
    > bruno: status
    bruno: editing
    bruno: draft inti r1 @ana = sun
    bruno: also open: bruno/later
    """))
}

test "an author who is waiting can take back an invitation, and goes on waiting" with scenarios {
  with_store(:empty, () => check_dialogue("""
    > ana: begin
    ana: began
    > ana: write yaku = water
    ana: drafted yaku r1
    > ana: share yaku @bruno
    ana: shared yaku with bruno
    > bruno: begin
    bruno: notice: you're invited to read yaku @ana
    bruno: began
    > bruno: read yaku @ana
    bruno: yaku @ana r1 = water
    > bruno: write t'anta api = bread porridge; see yaku
    bruno: drafted t'anta api r2
    > bruno: share t'anta api @carla @dora
    bruno: shared t'anta api with carla and dora
    > bruno: move t'anta api @bruno/later
    bruno: moved t'anta api to bruno/later
    > bruno/later: commit
    bruno/later: waiting for ana
    > bruno/later: unshare t´anta api @dora
    bruno/later: stopped sharing t'anta api with dora
    > bruno/later: status
    bruno/later: waiting for ana
    bruno/later: draft t'anta api r2 @carla = bread porridge; see yaku
    bruno/later: read yaku @ana r1
    bruno/later: also open: bruno
    > ana: commit
    ana: committed
    ana: that let bruno/later commit
    > dora: begin
    dora: began
    > dora: read t'anta api
    dora: t'anta api r2 by bruno = bread porridge; see yaku
    """))
}

test "a reader whose invitation is taken back is shown no more, and still waits for the draft"
    with scenarios {
  script = "ana: read yaku @bruno\nana: read inti @carla\nana: commit"
  with_store(three_drafts_and(script), () => check_dialogue("""
    > bruno: unshare yaku @ana
    bruno: stopped sharing yaku with ana
    > ana: read yaku @bruno
    ana: refused: bruno has no draft of yaku that's shared with you
    > ana: commit
    ana: waiting for bruno and carla
    > bruno: write yaku = unu
    bruno: drafted yaku r4
    > carla: write inti = day
    carla: drafted inti r5
    > ana: review
    ana: notice: yaku @bruno has changed, so review it
    ana: notice: inti @carla has changed, so review it
    ana: inti @carla r5 = day
    ana: yaku @bruno is no longer shared with you, so ask bruno to share it
    > ana: commit
    ana: refused: you have to review yaku @bruno
    > bruno: commit
    bruno: committed
    > ana: review
    ana: notice: yaku has a new finished entry, so review it
    ana: yaku r4 by bruno = unu
    ana: the yaku @bruno that you read is gone
    > ana: commit
    ana: waiting for carla
    """))
}

const unshared_circle = "ana: read yaku @bruno\nbruno: read wasi @ana\nbruno: unshare yaku @ana"

test "a circle still commits together after an invitation in it is taken back" with scenarios {
  with_store(three_drafts_and(unshared_circle), () => check_dialogue("""
    > ana: commit
    ana: waiting for bruno
    > bruno: commit
    bruno: committed together with ana
    """))
}

// ## Drafts that have to be shared again

test "a circle waits for an unshared draft that has changed to be shared again" with scenarios {
  script = "{unshared_circle}\nbruno: write yaku = unu"
  with_store(three_drafts_and(script), () => check_dialogue("""
    > bruno: commit
    bruno: waiting for ana
    bruno: ana can't review your yaku until you share it
    > ana: review
    ana: notice: yaku @bruno has changed, so review it
    ana: yaku @bruno is no longer shared with you, so ask bruno to share it
    > ana: commit
    ana: refused: you have to review yaku @bruno
    > bruno: share yaku @ana
    bruno: shared yaku with ana
    > ana: review
    ana: notice: you're invited to read yaku @bruno
    ana: yaku @bruno r4 = unu
    > ana: commit
    ana: committed together with bruno
    """))
}

test "an author who waits is told which draft has to be shared again" with scenarios {
  script = """
    bruno: begin
    bruno: write inti = sun
    bruno: share inti @ana
    ana: begin
    ana: write yaku = water
    ana: share yaku @bruno
    ana: read inti @bruno
    bruno: read yaku @ana
    bruno: unshare inti @ana
    """
  with_store(:after(script), () => {
    check_dialogue("""
      > bruno: commit
      bruno: waiting for ana
      > bruno: resume
      bruno: resumed editing
      > bruno: write inti = sun; in Ancash, rupay
      bruno: drafted inti r3
      > bruno: commit
      bruno: waiting for ana
      bruno: ana can't review your inti until you share it
      > ana: review
      ana: notice: inti @bruno has changed, so review it
      ana: inti @bruno is no longer shared with you, so ask bruno to share it
      """)

    check_dialogue("""
      > bruno: status
      bruno: waiting for ana
      bruno: ana can't review your inti until you share it
      bruno: draft inti r3 = sun; in Ancash, rupay
      bruno: read yaku @ana r2
      > bruno: share inti @ana
      bruno: shared inti with ana
      > bruno: commit
      bruno: waiting for ana
      > ana: review
      ana: notice: you're invited to read inti @bruno
      ana: inti @bruno r3 = sun; in Ancash, rupay
      > ana: commit
      ana: committed together with bruno
      """)
  })
}

test "each draft to share again has a line, in order, which names each awaited editor once"
    with scenarios {
  script = """
    bruno: begin
    bruno: write unu = water
    bruno: write inti = sun
    bruno: share unu @ana @carla @dora
    bruno: share inti @carla
    ana: begin
    ana: read unu @bruno
    ana: write yaku = water
    ana: write para = rain
    ana: move para @ana/b
    ana: share yaku @bruno
    ana/b: share para @bruno
    carla: begin
    carla: read unu @bruno
    carla: read inti @bruno
    carla: write killa = moon
    carla: share killa @bruno
    dora: begin
    dora: read unu @bruno
    bruno: read yaku @ana
    bruno: read para @ana
    bruno: read killa @carla
    bruno: unshare unu @ana @carla @dora
    bruno: unshare inti @carla
    bruno: write unu = water (Cusco)
    bruno: write inti = sun; day
    """
  with_store(:after(script), () => check_dialogue("""
    > bruno: commit
    bruno: waiting for ana, ana/b and carla
    bruno: carla can't review your inti until you share it
    bruno: ana and carla can't review your unu until you share it
    """))
}

test "an unchanged draft has to be shared again if its read was never printed" with scenarios {
  with_store(:after("bruno: begin\nbruno: write inti = sun\nbruno: share inti @ana"), () => {
    _ = play("ana: begin\nana: write yaku = water\nana: share yaku @bruno\nbruno: read yaku @ana")
    session = start_command("store")
    session.close_output()
    session.type_text("ana: read inti @bruno\n")
    expect session.wait_for_exit(1m) == 4
    check_dialogue("""
      > bruno: unshare inti @ana
      bruno: stopped sharing inti with ana
      > bruno: commit
      bruno: waiting for ana
      bruno: ana can't review your inti until you share it
      """)
  })
}

test "a draft to share again is only named to the transaction that it's in" with scenarios {
  with_store(:empty, () => check_dialogue("""
    > bruno/later: begin
    bruno/later: began
    > bruno/later: write inti = sun
    bruno/later: drafted inti r1
    > bruno/later: share inti @ana
    bruno/later: shared inti with ana
    > ana: begin
    ana: notice: you're invited to read inti @bruno
    ana: began
    > ana: read inti @bruno
    ana: inti @bruno r1 = sun
    > ana: write yaku = water
    ana: drafted yaku r2
    > ana: share yaku @bruno
    ana: shared yaku with bruno
    > bruno: begin
    bruno: notice: you're invited to read yaku @ana
    bruno: began
    > bruno: read yaku @ana
    bruno: yaku @ana r2 = water
    > bruno/later: unshare inti @ana
    bruno/later: stopped sharing inti with ana
    > bruno/later: write inti = sun; day
    bruno/later: drafted inti r3
    > bruno: commit
    bruno: waiting for ana and bruno/later
    > bruno/later: read yaku @ana
    bruno/later: yaku @ana r2 = water
    > bruno/later: commit
    bruno/later: waiting for ana
    bruno/later: ana can't review your inti until you share it
    > bruno: status
    bruno: waiting for ana
    bruno: read yaku @ana r2
    bruno: also open: bruno/later
    """))
}
