// Unfinished work that commits as one: some drafts, and a record of what was read for them.
import ./names { Editor, Headword, TransactionName }

// Revisions are numbered across the whole store, so a number never stands for two texts.
pub type Revision = Int where it >= 0
pub const no_revision = 0

pub data Draft {
  text: Text,
  revision: Revision,
  first_revision: Revision,
  invited: Set<Editor> = Set(),
}

// A draft that's withdrawn and then written again is another draft, with another first revision.
pub data DraftId { author: Editor, word: Headword, first_revision: Revision }

pub fn Draft.id(self, author: Editor, word: Headword) -> DraftId {
  DraftId { author, word, first_revision: @first_revision }
}

// An editor counts as invited to their own draft.
pub fn Draft.is_open_to(self, reader: Editor, author: Editor) -> Bool {
  reader == author or @invited.has(reader)
}

// Something that a transaction can read, and so come to rely on.
pub type Source = entry(Headword) | draft(DraftId)

fn Source.word(self) -> Headword {
  match self {
    :entry(word) => word
    :draft(id) => id.word
  }
}

pub data Transaction {
  drafts: Map<Headword, Draft> = Map(),
  readings: Map<Source, Revision> = Map(),  // the revision that it's known to have seen
  is_waiting: Bool = false,                 // It has asked to commit, so these drafts are final.
}

pub type Transactions = Map<TransactionName, Transaction>

// A draft relies on the finished entry that it would replace, even if its author hasn't read that.
pub fn Transaction.relies_on(self, source: Source) -> Bool {
  match source {
    :entry(word) => @readings.has(source) or @drafts.has(word)
    :draft(_) => @readings.has(source)
  }
}

pub fn Transaction.sources(self) -> List<Source> {
  claim every source, _ in @readings { result.has(source) }
  claim every word, _ in @drafts { result.has(:entry(word)) }
  claim every source in result { @relies_on(source) }

  replaced = @drafts.keys().map(word => Source.entry(word))
  @readings.keys() + replaced.filter(source => not @readings.has(source))
}

pub fn Transaction.seen(self, source: Source) -> Revision { @readings.get(source) else no_revision }

// Takes in a draft that has been moved, with the readings that it may rest on.
pub fn Transaction.receive(
  edit self,
  id: DraftId,
  take draft: Draft,
  readings: Map<Source, Revision>,
) {
  claim @is_waiting == old @is_waiting
  claim every word: Headword {
    identical(@drafts.get(word), if word == id.word { old draft } else { (old @drafts).get(word) })
  }

  claim every source: Source {
    @readings.get(source)
      == if source == :draft(id) {
        none
      } else {
        readings.get(source) else (old @readings).get(source)
      }
  }

  @drafts[id.word] = draft
  for source, seen in readings { @readings[source] = seen }
  @readings.swap_remove(:draft(id))
}

// Follows another transaction's draft as it becomes the finished entry. A reader who saw its last
// revision has seen that entry. Any other still has to review both the draft and the entry.
pub fn Transaction.follow_commit(edit self, id: DraftId, revision: Revision) {
  seen = @readings.get(:draft(id)) else return
  if seen == revision {
    @readings.swap_remove(:draft(id))
    @readings[:entry(id.word)] = revision
  } else if not @readings.has(:entry(id.word)) {
    @readings[:entry(id.word)] = no_revision
  }
}

// What's remembered of a transaction once it has committed.
pub data Summary { written: List<Version>, seen: List<Version> }
pub data Version { word: Headword, revision: Revision }

pub fn Transaction.summary(self) -> Summary {
  Summary {
    written: @drafts.map((word, draft) => Version { word, revision: draft.revision }),
    seen: @readings.filter_map((source, revision) => {
      if revision == no_revision { none } else { Version { word: source.word(), revision } }
    }),
  }
}
