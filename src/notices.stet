// What transactions have yet to be told. A notice is kept until it's known to have been printed, or
// is retracted.
import bytes { Bytes }
import ./names { Editor, Headword, TransactionName }
import ./roster { Roster }
import ./transaction { DraftId }

pub type Notice =
  | invited(DraftId)
  | changed(DraftId)
  | withdrawn(DraftId)
  | replaced(Headword)
  | rivaled(word: Headword, others: List<TransactionName>)
  | committed(others: List<TransactionName>)
  | must_read(id: DraftId, is_invited: Bool)
  | must_share(word: Headword, readers: List<Editor>)

// Each transaction has an inbox. Notices are numbered, so that clearing those that were printed
// spares any that came later.
pub type Inboxes {
  by_name: Map<TransactionName, Map<Notice, Int>> = Map(),
  pub readonly last_number: Int = 0,
  roster: Roster = Roster.new(),  // of the transactions that have notices, which may have ended
}

pub Inboxes is Bytes { by_name as "by_editor" }

pub fn Inboxes.new() -> Inboxes { Inboxes {} }

pub spec fn Inboxes.has(self, name: TransactionName, notice: Notice) -> Bool {
  @by_name.get(name) is some(inbox) and inbox.has(notice)
}

pub spec fn Inboxes.has_all_of(self, earlier: Inboxes) -> Bool {
  every name: TransactionName {
    every notice: Notice { @has(name, notice) or not earlier.has(name, notice) }
  }
}

// A repeat takes the earlier notice's place, so many edits to a draft are told as one.
pub fn Inboxes.post(edit self, name: TransactionName, notice: Notice) {
  claim @has(name, notice) and @has_all_of(old self)

  @last_number += 1
  @by_name.get_or_insert(name, Map())[notice] = @last_number
  @roster.add(name)
}

pub fn Inboxes.retract(edit self, name: TransactionName, notice: Notice) {
  claim every owner: TransactionName {
    every other: Notice {
      @has(owner, other)
        == ((old self).has(owner, other) and not (owner == name and other == notice))
    }
  }

  edit inbox = @by_name.get(name) else return
  inbox.swap_remove(notice)
  if inbox.is_empty() { @close(name) }
}

// The inboxes that may have notices for the editor.
pub fn Inboxes.names_for(self, editor: Editor) -> List<TransactionName> {
  @roster.candidates(editor)
}

// Returns the notices in these inboxes, oldest first. `told` has the number that each has been told
// up to, if any.
pub fn Inboxes.untold(
  self,
  names: [TransactionName],
  told: Map<TransactionName, Int>,
) -> List<(TransactionName, Notice)> {
  var letters = List<(TransactionName, Notice)>()
  for name in names {
    inbox = @by_name.get(name) else continue
    number = told.get(name) else 0
    for notice, posted in inbox {
      if posted > number { letters.push((name, notice)) }
    }
  }

  letters.sorted_by(((name, notice)) => @by_name[name][notice])
}

pub fn Inboxes.clear_through(edit self, name: TransactionName, number: Int) {
  claim every other: TransactionName {
    every notice: Notice {
      other == name or @has(other, notice) == (old self).has(other, notice)
    }
  }

  edit inbox = @by_name.get(name) else return
  inbox.retain((_, posted) => posted > number)
  if inbox.is_empty() { @close(name) }
}

fn Inboxes.close(edit self, name: TransactionName) {
  @by_name.swap_remove(name)
  @roster.remove(name)
}

test "a notice that's repeated while it's being printed is told again" {
  ana = TransactionName("ana")
  wasi = Notice.replaced(Headword("wasi"))
  yaku = Notice.replaced(Headword("yaku"))
  var inboxes = Inboxes.new()
  for notice in [wasi, yaku, wasi] { inboxes.post(ana, notice) }
  expect inboxes.untold([ana], Map()) == [(ana, yaku), (ana, wasi)]

  printed = inboxes.last_number
  inboxes.post(ana, yaku)
  inboxes.clear_through(ana, printed)
  expect inboxes.untold([ana], Map()) == [(ana, yaku)]
}

test "a retracted notice isn't told, and the rest keep their order" {
  ana = TransactionName("ana")
  notices = ["wasi", "yaku", "inti"].map(word => Notice.replaced(Headword(word)))
  var inboxes = Inboxes.new()
  for notice in notices { inboxes.post(ana, notice) }
  inboxes.retract(ana, notices[0])
  expect inboxes.untold([ana], Map()) == [(ana, notices[1]), (ana, notices[2])]

  for notice in notices { inboxes.retract(ana, notice) }
  expect inboxes.by_name.is_empty()
}
