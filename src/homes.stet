// Finds the transaction that a draft is in. A draft's id names only its editor, so the readings,
// receipts and notices of it stay good wherever it goes.
import bytes { Bytes }
import ./names { Editor, Headword, TransactionName }
import ./transaction { DraftId }

// Drafts in plain transactions aren't listed, so a store from before labels needs no list.
pub type Homes { labeled: Map<(Editor, Headword), TransactionName> = Map() }

pub Homes is Bytes

pub fn Homes.new() -> Homes { Homes {} }

// Where the editor's draft of this headword is, if they have one.
pub fn Homes.of(self, author: Editor, word: Headword) -> TransactionName {
  if @labeled.is_empty() { return author.plain() }  // That saves copying the key.
  @labeled.get((author, word)) else author.plain()
}

pub fn Homes.holder(self, id: DraftId) -> TransactionName { @of(id.author, id.word) }

pub fn Homes.set(edit self, author: Editor, word: Headword, home: TransactionName) {
  claim every editor: Editor {
    every other: Headword {
      @of(editor, other)
        == if editor == author and other == word { home } else { (old self).of(editor, other) }
    }
  }

  if home == author.plain() {
    @labeled.swap_remove((author, word))
  } else {
    @labeled[(author, word)] = home
  }
}
