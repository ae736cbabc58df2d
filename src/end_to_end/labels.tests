// Several transactions of one editor.
import server/scenarios
import /src/testing/dialogues { check_dialogue, three_drafts_and, with_store }

test "an editor's transactions each have their own drafts, and status names the others"
    with scenarios {
  with_store(:empty, () => check_dialogue("""
    > Ana/Q´ipa: begin
    ana/q'ipa: began
    > ana/q'ipa: begin
    ana/q'ipa: refused: you already have an open transaction
    > ana/q'ipa: write yaku = water
    ana/q'ipa: drafted yaku r1
    > ana: write yaku = rain
    ana: refused: you have no open transaction, so begin one
    > ana: read yaku @ana
    ana: refused: you have no open transaction, so begin one
    > ana: begin
    ana: began
    > ana: write yaku = rain
    ana: refused: your draft of yaku is in ana/q'ipa
    > ana: read unu @ana
    ana: refused: that's your own draft
    > ana-maria: begin
    ana-maria: began
    > ana/b: status
    ana/b: no open transaction
    ana/b: also open: ana and ana/q'ipa
    > ana/q'ipa: commit
    ana/q'ipa: committed
    > ana: status
    ana: editing
    > entries
    yaku r1 by ana = water
    > history
    commit 1: ana/q'ipa wrote yaku r1; read nothing
    """))
}

test "a request begins with the notices of all its editor's transactions, oldest first"
    with scenarios {
  script = """
    ana/a: begin
    ana/a: read yaku @bruno
    ana/b: begin
    ana/b: read inti @carla
    ana/b: read yaku @bruno
    bruno: write yaku = unu
    carla: write killa = moon
    carla: share killa @ana
    carla: withdraw inti
    """
  with_store(three_drafts_and(script), () => check_dialogue("""
    > ana/c: resume
    ana/a: notice: yaku @bruno has changed, so review it
    ana/b: notice: yaku @bruno has changed, so review it
    ana: notice: you're invited to read killa @carla
    ana/b: notice: inti @carla was withdrawn, so review your work
    ana/c: refused: you have no open transaction, so begin one
    > ana/a: abort
    ana/a: aborted
    """))
}

test "what a commit means for its editor's other transactions is told at their next request"
    with scenarios {
  script = "ana/b: begin\nana/b: read wasi @ana\nana/b: commit"
  with_store(three_drafts_and(script), () => check_dialogue("""
    > ana: commit
    ana: committed
    ana: that let ana/b commit
    > ana: begin
    ana/b: notice: committed
    ana: began
    """))
}
