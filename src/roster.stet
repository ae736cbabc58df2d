// Finds an editor's transactions without going through everyone's.
import bytes { Bytes }
import ./names { Editor, TransactionName }

// Plain transactions aren't listed, so a store from before labels needs no roster.
pub type Roster { labeled: Map<Editor, Set<TransactionName>> = Map() }

pub Roster is Bytes

pub fn Roster.new() -> Roster { Roster {} }

pub fn Roster.add(edit self, name: TransactionName) {
  if name.has_label() { @labeled.get_or_insert(name.editor(), Set()).add(name) }
}

pub fn Roster.remove(edit self, name: TransactionName) {
  edit listed = @labeled.get(name.editor()) else return
  listed.swap_remove(name)
  if listed.is_empty() { @labeled.swap_remove(name.editor()) }
}

pub fn Roster.lists(self, editor: Editor) -> Bool { @labeled.has(editor) }

// The editor's listed transactions, and their plain one, which may or may not exist.
pub fn Roster.candidates(self, editor: Editor) -> List<TransactionName> {
  [editor.plain()] + (@labeled.get(editor)?.keys() else [])
}
