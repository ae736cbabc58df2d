import system { FakeDisk }
import ./script { Command }
import ./turn { Turn }

with Fs, Disk, FileInfo, FileControl = FakeDisk.new()

// The journal is replayed through the engine's present rules, so a change to a rule could alter or
// refuse saved work. These are stores that an earlier build wrote.
const old_stores = embed "../old_stores/1/"

fn state_in(file_name: Str) -> Engine {
  (_, journal) = old_stores.first_where(file => file.0 == file_name) else panic("it was recorded")
  Fs.files["{file_name}/journal"] = copy journal
  var store = Store.open("./{file_name}")
  store.take_turn((edit _) => {})
  expect Fs.files["{file_name}/journal"] == journal
  expect (store.end == store.snapshot_end) == file_name.ends_with(".snapshot")
  store.workspace.state
}

test "an earlier build's records replay to the state that it had made of them" {
  name = each("cases", "busy")
  replayed = state_in("{name}.journal")
  expect replayed == state_in("{name}.snapshot")
  expect replayed.history.size >= 4 and not replayed.open.is_empty()
}

// Takes one turn, which saves the receipts and runs the line if it isn't blank.
fn Store.play_after(edit self, receipts: [Change], line: Str) -> Turn {
  var commands = Deque<Command>(), played = Turn.new()
  if script.parse(line) is some(command) { commands.push_back(command) }
  @take_turn((edit workspace) => played.run(edit workspace, receipts, edit commands))
  played
}

fn Store.play(edit self, lines: Str) {
  for line in lines.lines() { _ = @play_after(@play_after([], line).receipts, "") }
}

test "a review doesn't count for another text that has its number in a restored journal" {
  var ana = Store.open("store"), bruno = Store.open("store")
  ana.play("ana: begin\nana: write wasi = hut\nana: share wasi @bruno")
  bruno.play("bruno: begin\nbruno: read wasi @ana")
  backup = copy Fs.files["store/journal"]
  ana.play("ana: write wasi = house")
  review = bruno.play_after([], "bruno: review")
  expect review.output.ends_with("bruno: wasi @ana r2 = house\n")

  Fs.files["store/journal"] = backup
  var later = Store.open("store")
  later.play("ana: write wasi = never shown")
  _ = bruno.play_after(review.receipts, "") catch _ { Turn.new() }
  expect later.play_after([], "bruno: commit").output.ends_with("you have to review wasi @ana\n")
}
