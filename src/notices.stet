// What editors have yet to be told. A notice is kept until it's known to have been printed.
import bytes { Bytes }
import ./names { Editor, Headword, TransactionName }
import ./transaction { DraftId }

pub type Notice =
  | invited(DraftId)
  | changed(DraftId)
  | withdrawn(DraftId)
  | replaced(Headword)
  | rivaled(word: Headword, others: List<TransactionName>)
  | committed(others: List<TransactionName>)
  | must_read(id: DraftId, is_invited: Bool)
  | must_share(word: Headword, readers: List<Editor>)

// Notices are numbered, so that clearing those that were printed spares any that came later.
pub type Inboxes {
  by_name: Map<TransactionName, Map<Notice, Int>> = Map(),
  pub readonly last_number: Int = 0,
}

pub Inboxes is Bytes { by_name as "by_editor" }

pub fn Inboxes.new() -> Inboxes { Inboxes {} }

pub spec fn Inboxes.holds(self, name: TransactionName, notice: Notice) -> Bool {
  @by_name.get(name) is some(inbox) and inbox.has(notice)
}

pub spec fn Inboxes.has_all_of(self, earlier: Inboxes) -> Bool {
  every name: TransactionName {
    every notice: Notice { @holds(name, notice) or not earlier.holds(name, notice) }
  }
}

// A repeat takes the earlier notice's place, so many edits to a draft are told as one.
pub fn Inboxes.post(edit self, name: TransactionName, notice: Notice) {
  claim @holds(name, notice) and @has_all_of(old self)

  @last_number += 1
  @by_name.get_or_insert(name, Map())[notice] = @last_number
}

// Returns the transaction's notices that came after the given number, oldest first.
pub fn Inboxes.after(self, name: TransactionName, number: Int) -> List<Notice> {
  inbox = @by_name.get(name) else return []
  newer = inbox.filter_map((notice, posted) => if posted > number { notice } else { none })
  newer.sorted_by(notice => inbox[notice])
}

pub fn Inboxes.clear_through(edit self, name: TransactionName, number: Int) {
  claim every other: TransactionName {
    every notice: Notice {
      other == name or @holds(other, notice) == (old self).holds(other, notice)
    }
  }

  edit inbox = @by_name.get(name) else return
  inbox.retain((_, posted) => posted > number)
  if inbox.is_empty() { @by_name.swap_remove(name) }
}

test "a notice that's repeated while it's being printed is told again" {
  ana = TransactionName("ana")
  wasi = Notice.replaced(Headword("wasi"))
  yaku = Notice.replaced(Headword("yaku"))
  var inboxes = Inboxes.new()
  for notice in [wasi, yaku, wasi] { inboxes.post(ana, notice) }
  expect inboxes.after(ana, 0) == [yaku, wasi]

  printed = inboxes.last_number
  inboxes.post(ana, yaku)
  inboxes.clear_through(ana, printed)
  expect inboxes.after(ana, 0) == [yaku]
}
