// The journal is replayed through the engine's present rules, so a change to a rule could alter or
// refuse saved work. These tests open stores that an earlier build wrote.
import system { FakeDisk }

const old_stores = embed "../old_stores/1/"

with Fs, Disk, FileInfo, FileControl = FakeDisk.new()

fn state_in(file_name: Str) -> Engine {
  (_, journal) = old_stores.first_where(file => file.0 == file_name) else panic("it was recorded")
  Fs.files["{file_name}/journal"] = copy journal
  var store = Store.open("./{file_name}")
  store.take_turn((edit _) => {})
  expect Fs.files["{file_name}/journal"] == journal
  expect (store.end == store.snapshot_end) == file_name.ends_with(".snapshot")
  store.workspace.state
}

test "an earlier build's records replay to the state that it had made of them" {
  name = each("cases", "busy")
  replayed = state_in("{name}.journal")
  expect replayed == state_in("{name}.snapshot")
  expect replayed.history.size >= 4 and not replayed.open.is_empty()
}
