// What editors have yet to be told. A notice is kept until it's known to have been printed.
import bytes { Bytes }
import ./names { Editor, Headword }
import ./transaction { DraftId }

pub type Notice =
  | invited(DraftId)
  | changed(DraftId)
  | withdrawn(DraftId)
  | replaced(Headword)
  | rivaled(word: Headword, others: List<Editor>)
  | committed(others: List<Editor>)
  | must_read(id: DraftId, is_invited: Bool)
  | must_share(word: Headword, readers: List<Editor>)

// Notices are numbered, so that clearing those that were printed spares any that came later.
pub type Inboxes {
  by_editor: Map<Editor, Map<Notice, Int>> = Map(),
  pub readonly last_number: Int = 0,
}

pub Inboxes is Bytes

pub fn Inboxes.new() -> Inboxes { Inboxes {} }

pub spec fn Inboxes.holds(self, editor: Editor, notice: Notice) -> Bool {
  @by_editor.get(editor) is some(inbox) and inbox.has(notice)
}

pub spec fn Inboxes.has_all_of(self, earlier: Inboxes) -> Bool {
  every editor: Editor {
    every notice: Notice { @holds(editor, notice) or not earlier.holds(editor, notice) }
  }
}

// A repeat takes the earlier notice's place, so many edits to a draft are told as one.
pub fn Inboxes.post(edit self, editor: Editor, notice: Notice) {
  claim @holds(editor, notice) and @has_all_of(old self)

  @last_number += 1
  @by_editor.get_or_insert(editor, Map())[notice] = @last_number
}

// Returns the editor's notices that came after the given number, oldest first.
pub fn Inboxes.after(self, editor: Editor, number: Int) -> List<Notice> {
  inbox = @by_editor.get(editor) else return []
  newer = inbox.filter_map((notice, posted) => if posted > number { notice } else { none })
  newer.sorted_by(notice => inbox[notice])
}

pub fn Inboxes.clear_through(edit self, editor: Editor, number: Int) {
  claim every other: Editor {
    every notice: Notice {
      other == editor or @holds(other, notice) == (old self).holds(other, notice)
    }
  }

  edit inbox = @by_editor.get(editor) else return
  inbox.retain((_, posted) => posted > number)
  if inbox.is_empty() { @by_editor.swap_remove(editor) }
}

test "a notice that's repeated while it's being printed is told again" {
  ana = Editor("ana")
  wasi = Notice.replaced(Headword("wasi"))
  yaku = Notice.replaced(Headword("yaku"))
  var inboxes = Inboxes.new()
  for notice in [wasi, yaku, wasi] { inboxes.post(ana, notice) }
  expect inboxes.after(ana, 0) == [yaku, wasi]

  printed = inboxes.last_number
  inboxes.post(ana, yaku)
  inboxes.clear_through(ana, printed)
  expect inboxes.after(ana, 0) == [yaku]
}
