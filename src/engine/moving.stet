// Moving a draft to another of its editor's transactions.
part of engine

// The draft keeps its id, so its readers follow it without being touched.
fn Engine.move(edit self, from: TransactionName, word: Headword, to: TransactionName) {
  claim succeeds == may_move(old self, from, word, to)
  claim if fails { identical(self, old self) }
  claim identical(@entries, old @entries) and @last_revision == old @last_revision
  claim keeps_rules(old self, self, :act(from, :move(word, to)))
  claim if succeeds { has_moved(old self, self, from, word, to) }
  claim if succeeds { has_carried_readings(old self, self, from, to) }
  claim if succeeds { keeps_dependencies(old self, self, from, word, to) }

  @check_movable(from, word, to)
  if not @open.has(to) { @begin(to) }

  carried = @open[from].readings.filter((source, _) => @is_carried(source, to))
  draft = @open[from].drafts.swap_remove(word) else panic("it was just found")
  @open[to].receive(draft.id(from.editor(), word), draft, carried)
  @homes.set(from.editor(), word, to)

  prove every name: TransactionName {
    name == from or name == to or identical(@open.get(name), (old @open).get(name))
  }

  prove every name, work in @open {
    every other, _ in work.drafts {
      (name == to and other == word)
        or (has_drafted(old @open, name, other) and not (name == from and other == word))
    }
  }

  prove are_drafts_at_home(@open, @homes)
  prove every id: DraftId {
    identical(live_draft(@open, @homes, id), live_draft(old @open, old @homes, id))
  }

  prove has_carried_readings(old self, self, from, to)
  proof move_keeps_dependencies(old self, self, from, word, to)
}

// Neither side has anything to review, so they agree on the revision of whatever both have read.
pub fn Engine.check_movable(self, from: TransactionName, word: Headword, to: TransactionName) {
  claim succeeds == may_move(self, from, word, to)

  @check_removable(from, word)
  if to == from or to.editor() != from.editor() { fail Refusal.bad_destination(to) }
  @check_reviewed(from)
  destination = @open.get(to) else return
  if destination.is_waiting { fail Refusal.destination_waiting(to) }
  if not @unreviewed(destination).is_empty() { fail Refusal.destination_unreviewed(to) }
}

// A moved draft may rest on anything that its old transaction has read. But no transaction has a
// reading of its own draft.
pub fn Engine.is_carried(self, source: Source, to: TransactionName) -> Bool {
  source is not :draft(id) or @homes.holder(id) != to
}
