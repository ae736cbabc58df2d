// Recording what a transaction reads, and finding what it has to review.
part of engine

// A read has two halves, so that a kill is safe on either side of the printing. This half is saved
// before anything is printed, and makes the transaction rely on the source.
fn Engine.consult(edit self, name: TransactionName, source: Source) {
  claim if succeeds and source is :draft(id) { may_read(old self, name, id.author, id.word) }
  claim if succeeds { @open[name].readings.has(source) }
  claim keeps_rules(old self, self, :act(name, :consult(source)))

  work = @transaction(name)
  if source is :draft(id) and @shared_draft(name, id.author, id.word) != id {
    fail Refusal.not_shared(id.author, id.word)
  }

  if work.readings.has(source) { return }
  @check_editable(name)
  @open[name].readings[source] = no_revision
}

// This half is saved after the printing, and is what counts as a review. Other runs may have moved
// on in between, so one that no longer applies is ignored.
fn Engine.confirm(edit self, name: TransactionName, source: Source, revision: Revision) {
  claim keeps_rules(old self, self, :act(name, :confirm(source, revision)))

  work = @open.get(name) else return
  if not work.relies_on(source) or @is_reviewed(work, source) { return }
  if @is_gone(source) and revision == no_revision {
    @open[name].readings.swap_remove(source)
  } else {
    @open[name].readings[source] = revision
  }
}

fn Engine.is_gone(self, source: Source) -> Bool { source is :draft(id) and @draft(id) is none }

// Whether the transaction has seen the source as it now is. A draft that's gone stays unreviewed
// until its review removes it from the readings.
pub fn Engine.is_reviewed(self, work: Transaction, source: Source) -> Bool {
  @is_current(source, work.seen(source))
}

fn Engine.is_current(self, source: Source, seen: Revision) -> Bool {
  match source {
    :entry(_) => @revision_of(source) == seen
    :draft(id) => @draft(id)?.revision == seen
  }
}

pub fn Engine.unreviewed(self, work: Transaction) -> List<Source> {
  claim every source in result { work.relies_on(source) and not @is_reviewed(work, source) }
  claim every source, _ in work.readings { @is_reviewed(work, source) or result.has(source) }
  claim every word, _ in work.drafts {
    @is_reviewed(work, :entry(word)) or result.has(:entry(word))
  }

  // Each move comes here twice, and is replayed, so this copies nothing that has been reviewed.
  outdated = work.readings.filter_map((source, seen) => {
    if @is_current(source, seen) { none } else { source }
  })

  outdated + work.drafts.filter_map((word, _) => {
    is_finished = (@entries.get(word)?.revision else no_revision) != no_revision
    if is_finished and not work.readings.has(:entry(word)) { Source.entry(word) } else { none }
  })
}

pub fn Engine.check_reviewed(self, name: TransactionName) {
  unreviewed = @unreviewed(@transaction(name))
  if not unreviewed.is_empty() { fail Refusal.unreviewed(unreviewed) }
}

// The transactions that hold the drafts which this one has read, and that are still there.
pub fn Engine.dependencies(self, work: Transaction) -> List<TransactionName> {
  work.readings.filter_map((source, _) => {
    if source is :draft(id) and @draft(id) is not none { @homes.holder(id) } else { none }
  })
}
