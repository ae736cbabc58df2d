// Work that earlier builds saved. Their spellings are in spellings.tests.
import server/scenarios { CommandResult, run_command, write_file }
import /src/testing/dialogues { Start, check_dialogue, with_store }
import /src/testing/old_stores { old_file }

const look_script: [u8] = embed "../../old_stores/look.script"

// A store that this build wrote, both as its records and once it was compacted.
fn each_form_of(build: Int, name: Str) -> Start {
  :saved(old_file(build, "{name}.{each("journal", "snapshot")}"))
}

test "work that an earlier build saved is shown, and carried on, as it was then" with scenarios {
  build = each(1..=4)
  with_store(each_form_of(build, "cases"), () => {
    write_file("look", look_script)
    expect run_command("store look")
      == CommandResult { exit_code: 1, stdout: old_file(build, "look.replies").utf8_lossy() }
  })
}

test "an earlier build's labeled transactions and moved drafts carry on" with scenarios {
  with_store(each_form_of(3, "moves"), () => check_dialogue("""
    > bruno: write inti = day
    bruno: notice: killa @carla has changed, so review it
    bruno/later: notice: killa @carla has changed, so review it
    bruno: refused: your draft of inti is in bruno/later
    > bruno/later: status
    bruno/later: editing
    bruno/later: draft inti r2 @ana = sun; see killa
    bruno/later: to review killa @carla: read r1, now r5
    bruno/later: also open: bruno and bruno/b
    > ana/q'ipa: commit
    ana/q'ipa: waiting for bruno/later and carla
    > dora: status
    dora/a: notice: committed
    dora: no open transaction
    """))
}

test "invitations that an earlier build took back stay taken back" with scenarios {
  with_store(each_form_of(4, "unsharing"), () => check_dialogue("""
    > ana/b: review
    ana/b: notice: inti @bruno has changed, so review it
    ana/b: inti @bruno is no longer shared with you, so ask bruno to share it
    > dora: begin
    dora: began
    > eva: begin
    eva: notice: you're invited to read inti @bruno
    eva: began
    > bruno: status
    bruno: editing
    bruno: draft inti r3 @carla @eva = sun, day
    bruno: draft unu r2 = water
    > bruno: commit
    bruno: committed
    bruno: that let carla commit
    """))
}
