// Finding why a circle can't commit, and sending back those who can put it right.
part of engine

// ## Two drafts of one headword

// The headwords that several members have drafted, and those members.
pub fn Engine.rivals(self, group: Set<TransactionName>) -> Map<Headword, List<TransactionName>> {
  claim result.is_empty() == has_no_rivals(@open, group)
  claim every word, members in result {
    members.size > 1
      and members[0] != members[1]
      and every member in members { group.has(member) and has_drafted(@open, member, word) }
  }

  var holders = holders_by_word(@open, group)
  spec all = holders
  holders.retain((_, members) => members.size > 1)
  prove every word, members in holders {
    members[0] != members[1]
      and has_drafted(@open, members[0], word)
      and has_drafted(@open, members[1], word)
      and group.has(members[0])
      and group.has(members[1])
  }

  prove if holders.is_empty() {
    every _, members in all { members.size <= 1 }
  }

  holders
}

fn holders_by_word(
  open: Transactions,
  group: Set<TransactionName>,
) -> Map<Headword, List<TransactionName>> {
  claim every word: Headword {
    every name: TransactionName {
      is_listed(result, word, name) == (group.has(name) and has_drafted(open, name, word))
    }
  }

  claim every _, members in result { members.size < 2 or members[0] != members[1] }

  var holders = Map<Headword, List<TransactionName>>()
  for member in group {
    invariant every word: Headword {
      every name: TransactionName {
        is_listed(holders, word, name)
          == (group.has(name) and not _rest.has(name) and has_drafted(open, name, word))
      }
    }

    invariant every _, members in holders { members.size < 2 or members[0] != members[1] }

    work = open.get(member) else continue
    spec earlier = holders
    for word, _ in work.drafts {
      invariant every other: Headword {
        every name: TransactionName {
          is_listed(holders, other, name)
            == (is_listed(earlier, other, name)
              or (name == member and work.drafts.has(other) and not _rest.has(other)))
        }
      }

      invariant every _, members in holders { members.size < 2 or members[0] != members[1] }

      prove not is_listed(holders, word, member)
      holders.get_or_insert(word, []).push(member)
    }
  }

  holders
}

fn Engine.send_back_rivals(edit self, group: Set<TransactionName>) {
  claim has_same_work(old @open, @open) and has_same_readings(old @open, @open)
  claim @inboxes.has_all_of(old @inboxes)
  claim has_no_rivals(old @open, group) or any member in group { not is_waiting(self, member) }

  // Nobody is sent back but a member who has drafted the same headword as another.
  claim every name: TransactionName {
    is_waiting(self, name) == is_waiting(old self, name) or is_rival(old self, group, name)
  }

  rivals = @rivals(group)
  for word, members in rivals {
    invariant has_same_work(old @open, @open) and has_same_readings(old @open, @open)
    invariant every done, theirs in rivals {
      _rest.has(done) or every member in theirs { not is_waiting(self, member) }
    }

    invariant every name: TransactionName {
      is_waiting(self, name) == is_waiting(old self, name) or is_rival(old self, group, name)
    }

    spec earlier = self
    for at, member in members {
      invariant has_same_work(old @open, @open) and has_same_readings(old @open, @open)
      invariant every name: TransactionName {
        is_waiting(self, name) == (is_waiting(earlier, name) and not members[..at].has(name))
      }

      @open[member].is_waiting = false
      @inboxes.post(member, :rivaled(word, members.filter(other => other != member)))
    }
  }

  proof sending_back_keeps_waiters_current(@homes, old @open, @open, @entries)
  prove if not rivals.is_empty() {
    group.has(rivals.entry_list()[0].value[0])
      and not is_waiting(self, rivals.entry_list()[0].value[0])
  }
}

// ## Replacements that have to be read

// The group's drafts that would replace what another member has read, and the members who have yet
// to read each.
pub fn Engine.unread_replacements(
  self,
  group: Set<TransactionName>,
) -> Map<DraftId, List<TransactionName>> {
  claim result.is_empty() == has_read_replacements(@open, group)
  claim every _, readers in result { not readers.is_empty() }
  claim every id: DraftId {
    every reader: TransactionName {
      is_listed(result, id, reader) == must_read(@open, @homes, group, reader, id)
    }
  }

  holders = holders_by_word(@open, group)
  var unread = Map<DraftId, List<TransactionName>>()
  for reader in group {
    invariant every _, readers in unread { not readers.is_empty() }
    invariant every id: DraftId {
      every done: TransactionName {
        is_listed(unread, id, done)
          == (not _rest.has(done) and must_read(@open, @homes, group, done, id))
      }
    }

    spec earlier = unread
    ids = unread_by(@open, proof_only(@homes), reader, holders)
    for at, id in ids {
      invariant every _, readers in unread { not readers.is_empty() }
      invariant every other: DraftId {
        every name: TransactionName {
          is_listed(unread, other, name)
            == (is_listed(earlier, other, name) or (name == reader and ids[..at].has(other)))
        }
      }

      unread.get_or_insert(id, []).push(reader)
    }
  }

  prove every id, readers in unread { must_read(@open, @homes, group, readers[0], id) }
  prove if not unread.is_empty() {
    must_read(@open, @homes, group, unread.entry_list()[0].value[0], unread.entry_list()[0].key)
  }

  proof nobody_must_read(@open, @homes, group)
  unread
}

// The drafts of these holders that would replace what the reader has read, and that they haven't.
fn unread_by(
  open: Transactions,
  homes: ProofOnly<Homes>,
  reader: TransactionName,
  holders: Map<Headword, List<TransactionName>>,
) -> List<DraftId> {
  proved require are_drafts_at_home(open, homes)
  claim every id: DraftId {
    result.has(id)
      == (is_listed(holders, id.word, homes.holder(id)) and has_missed(open, homes, reader, id))
  }

  work = open.get(reader) else return []
  var ids = List<DraftId>()
  for source, _ in work.readings {
    invariant every id: DraftId {
      ids.has(id)
        == (not _rest.has(:entry(id.word))
          and is_listed(holders, id.word, homes.holder(id))
          and has_missed(open, homes, reader, id))
    }

    :entry(word) = source else continue
    theirs = holders.get(word) else continue
    spec earlier = ids
    for at, holder in theirs {
      invariant every id: DraftId {
        ids.has(id)
          == (earlier.has(id)
            or (id.word == word
              and theirs[..at].has(homes.holder(id))
              and has_missed(open, homes, reader, id)))
      }

      draft = open[holder].drafts[word]
      id = draft.id(holder.editor(), word)
      if holder != reader and work.readings.get(:draft(id)) != draft.revision { ids.push(id) }
    }
  }

  ids
}

fn Engine.send_back_unread(edit self, group: Set<TransactionName>) {
  claim has_same_work(old @open, @open) and has_same_readings(old @open, @open)
  claim @inboxes.has_all_of(old @inboxes)
  claim has_read_replacements(old @open, group)
    or any member in group { not is_waiting(self, member) }

  // Each member who must read a draft is sent back and told so. So is its holder, if it must
  // be shared first.
  claim every id: DraftId {
    every reader: TransactionName {
      if must_read(old @open, old @homes, group, reader, id) {
        has_asked_to_read(@open, @homes, @inboxes, reader, id)
      }
    }
  }

  // Nobody else is sent back.
  claim every name: TransactionName {
    is_waiting(self, name) == is_waiting(old self, name)
      or must_read_or_share(old @open, old @homes, group, name)
  }

  unread = @unread_replacements(group)
  ids = unread.keys().sorted_by(id => id.word)
  for at, id in ids {
    invariant has_same_work(old @open, @open) and has_same_readings(old @open, @open)
    invariant @inboxes.has_all_of(old @inboxes)
    invariant every done in ids[..at] {
      every reader in unread[done] { has_asked_to_read(@open, @homes, @inboxes, reader, done) }
    }

    invariant every name: TransactionName {
      is_waiting(self, name) == is_waiting(old self, name)
        or must_read_or_share(old @open, old @homes, group, name)
    }

    prove every reader in unread[id] { must_read(old @open, old @homes, group, reader, id) }
    ask_to_read(edit @open, @homes, edit @inboxes, id, unread[id])
  }

  proof sending_back_keeps_waiters_current(@homes, old @open, @open, @entries)
  prove if not unread.is_empty() {
    must_read(
      old @open,
      old @homes,
      group,
      unread.entry_list()[0].value[0],
      unread.entry_list()[0].key,
    ) and not is_waiting(self, unread.entry_list()[0].value[0])
  }
}

fn ask_to_read(
  edit open: Transactions,
  homes: Homes,
  edit inboxes: Inboxes,
  id: DraftId,
  readers: [TransactionName],
) {
  proved require live_draft(open, homes, id) is not none
  claim has_same_work(old open, open) and has_same_readings(old open, open)
  claim inboxes.has_all_of(old inboxes)
  claim every reader in readers { has_asked_to_read(open, homes, inboxes, reader, id) }
  claim every name, work in open {
    work.is_waiting == (old open)[name].is_waiting
      or readers.has(name)
      or (name == homes.holder(id)
        and any reader in readers { not may_see(old open, homes, reader, id) })
  }

  holder = homes.holder(id)
  draft = open[holder].drafts[id.word]
  for at, reader in readers {
    invariant has_same_work(old open, open) and has_same_readings(old open, open)
    invariant inboxes.has_all_of(old inboxes)
    invariant every name, work in open {
      work.is_waiting == ((old open)[name].is_waiting and not readers[..at].has(name))
    }

    invariant every done in readers[..at] {
      open.has(done)
        and inboxes.has(done, :must_read(id, draft.is_open_to(done.editor(), id.author)))
    }

    open[reader].is_waiting = false
    inboxes.post(reader, :must_read(id, draft.is_open_to(reader.editor(), id.author)))
  }

  editors = Set.of(readers.map(reader => reader.editor())).into_list()
  uninvited = editors.filter(editor => not draft.is_open_to(editor, id.author))
  if not uninvited.is_empty() {
    open[holder].is_waiting = false
    inboxes.post(holder, :must_share(id.word, uninvited))
  }
}
