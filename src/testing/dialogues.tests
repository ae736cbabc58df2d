// Runs the real main on a simulated machine, for the tests in src/end_to_end/.
import server/scenarios { HostProcess, becomes_true, read_file_bytes, run_command, write_file }
import /src/main

// What the store has in it as a test begins.
pub type Start =
  | empty
  | after(script: Text)  // what this leaves, none of which may be refused
  | saved(journal: List<u8>)

// Runs the scene on a new machine, whose store is in the folder "store".
pub fn with_store(start: Start, scene: fn()) {
  scenarios.run(main.main, autostart: false, () => {
    match start {
      :empty => {}
      :after(script) => expect run_command("store", input: script).exit_code == 0
      :saved(journal) => write_file("store/journal", journal)
    }

    scene()
  })
}

// Ana, Bruno and Carla have drafted wasi r1, yaku r2 and inti r3, and know that they may read each
// other's. The script then goes on from there.
pub fn three_drafts_and(script: Str) -> Start {
  :after("""
    ana: begin
    ana: write wasi = house
    ana: share wasi @bruno @carla
    bruno: begin
    bruno: write yaku = water
    bruno: share yaku @ana @carla
    carla: begin
    carla: write inti = sun
    carla: share inti @ana @bruno
    ana: status
    bruno: status
    {script}
    """)
}

// Runs the lines that begin with "> " as one script, and expects the other lines as its replies.
pub fn check_dialogue(dialogue: Str) {
  input = dialogue.lines().filter_map(line => line.strip_prefix("> ")).join("\n")
  replies = dialogue.lines().filter(line => not line.starts_with("> "))
  result = run_command("store", input: input)
  expect result.stdout.lines() == replies
  expect result.stderr == ""
  expect result.exit_code == if dialogue.contains(": refused: ") { 1 } else { 0 }
}

// Runs the script in a run of its own, and returns its replies.
pub fn play(script: Str) -> Text { run_command("store", input: script).stdout }

// Types a line into a session that stays open, and waits for its reply.
pub fn say(session: HostProcess, line: Str, reply: Str) {
  session.type_text("{line}\n")
  expect becomes_true(1s, () => session.stdout().ends_with("{reply}\n"))
}

pub fn journal_size() -> Int {
  (read_file_bytes("store/journal") else panic("it was saved")).size
}

// Fills the journal nearly to where it's compacted, with revisions that have been replaced.
pub fn pad_journal() {
  _ = play("dora: begin\ndora: write a = {"x".repeat(64_500)}\ndora: abort\n")
  expect journal_size() > 64_500
}

// After `pad_journal`, this line gets the journal compacted.
pub const compacting = "ana: write wasi = {"house ".repeat(200)}\n"
