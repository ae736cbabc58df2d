// What has to be reviewed, and what counts as having been told.
import server/scenarios { start_command }
import /src/testing/dialogues { check_dialogue, play, three_drafts_and, with_store }

test "a finished entry has to be seen before it's replaced" with scenarios {
  with_store(:empty, () => check_dialogue("""
    > ana: begin
    ana: began
    > bruno: begin
    bruno: began
    > carla: begin
    carla: began
    > carla: read wasi
    carla: wasi has no finished entry
    > bruno: write wasi = home
    bruno: drafted wasi r1
    > ana: write wasi = house
    ana: drafted wasi r2
    > ana: commit
    ana: committed
    > bruno: commit
    bruno: notice: wasi has a new finished entry, so review it
    bruno: refused: you have to review wasi
    > carla: review
    carla: notice: wasi has a new finished entry, so review it
    carla: wasi r2 by ana = house
    > carla: review
    carla: nothing to review
    > bruno: status
    bruno: editing
    bruno: draft wasi r1 = home
    bruno: to review wasi: not read, now r2
    > bruno: read wasi
    bruno: wasi r2 by ana = house
    > bruno: commit
    bruno: committed
    > carla: status
    carla: notice: wasi has a new finished entry, so review it
    carla: editing
    carla: to review wasi: read r2, now r1
    """))
}

test "a finished entry can be replaced by an earlier revision" with scenarios {
  with_store(:empty, () => check_dialogue("""
    > bruno: begin
    bruno: began
    > bruno: write wasi = home
    bruno: drafted wasi r1
    > ana: begin
    ana: began
    > ana: write wasi = house
    ana: drafted wasi r2
    > ana: commit
    ana: committed
    > bruno: status
    bruno: notice: wasi has a new finished entry, so review it
    bruno: editing
    bruno: draft wasi r1 = home
    bruno: to review wasi: not read, now r2
    > bruno: read wasi
    bruno: wasi r2 by ana = house
    > bruno: commit
    bruno: committed
    > show wasi
    wasi r1 by bruno = home
    > history
    commit 1: ana wrote wasi r2; read nothing
    commit 2: bruno wrote wasi r1; read wasi r2
    """))
}

test "a draft that changed and was then committed is still reviewed" with scenarios {
  script = "ana: read yaku @bruno\nbruno: write yaku = unu\nbruno: commit"
  with_store(three_drafts_and(script), () => check_dialogue("""
    > ana: commit
    ana: notice: yaku @bruno has changed, so review it
    ana: notice: yaku has a new finished entry, so review it
    ana: refused: you have to review yaku and yaku @bruno
    > ana: review
    ana: yaku r4 by bruno = unu
    ana: the yaku @bruno that you read is gone
    > ana: commit
    ana: committed
    """))
}

test "a draft that's changed back has to be reviewed, and reading it does that" with scenarios {
  with_store(:empty, () => check_dialogue("""
    > bruno: begin
    bruno: began
    > bruno: write inti = sun
    bruno: drafted inti r1
    > bruno: share inti @ana
    bruno: shared inti with ana
    > ana: begin
    ana: notice: you're invited to read inti @bruno
    ana: began
    > ana: read inti @bruno
    ana: inti @bruno r1 = sun
    > bruno: write inti = day
    bruno: drafted inti r2
    > bruno: write inti = sun
    bruno: drafted inti r3
    > ana: commit
    ana: notice: inti @bruno has changed, so review it
    ana: refused: you have to review inti @bruno
    > ana: read inti @bruno
    ana: inti @bruno r3 = sun
    > ana: commit
    ana: waiting for bruno
    > bruno: write inti = sun; in Ancash, rupay
    bruno: drafted inti r4
    > bruno: commit
    bruno: committed
    > ana: review
    ana: notice: inti @bruno has changed, so review it
    ana: notice: inti has a new finished entry, so review it
    ana: inti r4 by bruno = sun; in Ancash, rupay
    ana: the inti @bruno that you read is gone
    > ana: commit
    ana: committed
    """))
}

test "reading a rewritten draft doesn't excuse reviewing its withdrawal" with scenarios {
  script = "ana: read yaku @bruno\nbruno: withdraw yaku\nbruno: write yaku = unu"
  with_store(three_drafts_and(script), () => check_dialogue("""
    > bruno: share yaku @ana
    bruno: shared yaku with ana
    > ana: read yaku @bruno
    ana: notice: yaku @bruno was withdrawn, so review your work
    ana: notice: you're invited to read yaku @bruno
    ana: yaku @bruno r4 = unu
    > ana: commit
    ana: refused: you have to review yaku @bruno
    > ana: review
    ana: the yaku @bruno that you read is gone
    > ana: commit
    ana: waiting for bruno
    """))
}

test "a draft that's withdrawn and written again with the same text is still gone" with scenarios {
  with_store(:empty, () => check_dialogue("""
    > bruno: begin
    bruno: began
    > bruno: write unu = water
    bruno: drafted unu r1
    > bruno: share unu @ana
    bruno: shared unu with ana
    > ana: begin
    ana: notice: you're invited to read unu @bruno
    ana: began
    > ana: read unu @bruno
    ana: unu @bruno r1 = water
    > ana: commit
    ana: waiting for bruno
    > bruno: withdraw unu
    bruno: withdrew unu
    > bruno: write unu = water
    bruno: drafted unu r2
    > ana: status
    ana: notice: unu @bruno was withdrawn, so review your work
    ana: editing
    ana: to review unu @bruno: read r1, now gone
    > ana: read unu @bruno
    ana: refused: bruno has no draft of unu that's shared with you
    > ana: review
    ana: the unu @bruno that you read is gone
    > ana: commit
    ana: committed
    > history
    commit 1: ana wrote nothing; read nothing
    """))
}

test "a review that couldn't be printed doesn't count" with scenarios {
  script = "ana: begin\nana: write wasi = house\nana: commit\nana: begin\nana: write wasi = x"
  with_store(:after(script), () => {
    session = start_command("store")
    session.close_output()
    session.type_text(each("ana: review\nana: commit\n", "ana: read wasi\nana: commit\n"))
    expect session.wait_for_exit(1m) == 4
    expect play("ana: commit") == "ana: refused: you have to review wasi\n"
  })
}

test "a notice is kept until it has been printed" with scenarios {
  with_store(:after("ana: begin\nana: write wasi = house\n"), () => {
    session = start_command("store")
    session.close_output()
    session.type_text("ana: commit\n")
    expect session.wait_for_exit(1m) == 4

    expect play("ana: status") == "ana: notice: committed\nana: no open transaction\n"
    expect play("ana: status") == "ana: no open transaction\n"
  })
}
