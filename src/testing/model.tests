// A slow, plain model of SPEC.md and NOTES.md, which calls none of the program's code. It says what
// each request prints, and its record of readings is written where it prints them. It finds groups
// by trying every set of transactions.
import ./steps { Name, Person, Request, Step, Word }

pub data Page { text: Text, revision: Int, author: Person, first_revision: Int }

pub data Desk {
  drafts: Map<Word, Page> = Map(),
  invitations: Set<(Word, Person)> = Set(),
  seen_drafts: Map<(Word, Person), Int> = Map(),
  seen_entries: Map<Word, Int> = Map(),  // 0 if there was none
  lost_drafts: List<(Text, Int)> = [],   // the name of each, and the revision that was seen
  is_waiting: Bool = false,
}

// Notices with the same words aren't repeats if they're about different drafts.
pub data Letter { to: Name, words: Text, first_revision: Int = 0 }

pub data Model {
  max_readings: Int = 1_000_000,
  entries: Map<Word, Page> = Map(),
  desks: Map<Name, Desk> = Map(),
  letters: Set<Letter> = Set(),
  last_revision: Int = 0,
  history: List<Text> = [],
  commit_count: Int = 0,
  // those with a refused move or withdrawal, whose commit hasn't been refused for it yet
  blocked: Set<Name> = Set(),
  replies: List<Text> = [],  // to the latest step, under its own name
  news: List<Text> = [],     // the whole lines of the notices that came before them
  circle_count: Int = 0,
  rivalry_count: Int = 0,
  unread_count: Int = 0,
  move_count: Int = 0,
  over_limit_count: Int = 0,
  unshare_count: Int = 0,
  withheld_count: Int = 0,
}

fn listed(items: [Text]) -> Text {
  var text = ""
  for at, item in items.sorted() {
    if at > 0 {
      text.add(if at == items.size - 1 { " and " } else { ", " })
    }

    text.add(item)
  }

  text
}

fn named(people: [Name]) -> Text { listed(people.map(who => who.spelled())) }

fn each_once(people: [Person]) -> Text { listed(Set.of(people).map(who => "{who.name}")) }

// The open transactions, in the order of their names.
pub fn Model.names(self) -> List<Name> { @desks.keys().sorted_by(who => who.spelled()) }

fn Model.find(self, word: Word, author: Person) -> Name? {
  holders = @desks.keys().filter(who => who.editor == author and @desks[who].drafts.has(word))
  expect holders.size <= 1
  holders.first()
}

fn Model.holder(self, key: (Word, Person)) -> Name {
  @find(key.0, key.1) else panic("a draft that's gone is among the lost ones")
}

fn Model.page(self, key: (Word, Person)) -> Page { @desks[@holder(key)].drafts[key.0] }

pub fn Model.dependencies(self, who: Name) -> List<Name> {
  @desks[who].seen_drafts.map((key, _) => @holder(key))
}

fn Model.is_invited(self, reader: Name, word: Word, holder: Name) -> Bool {
  reader.editor == holder.editor or @desks[holder].invitations.has((word, reader.editor))
}

fn draft_name(word: Word, author: Person) -> Text { "{word.name} @{author.name}" }

fn Model.entry_revision(self, word: Word) -> Int { @entries.get(word)?.revision else 0 }

fn Model.entry_line(self, word: Word) -> Text {
  page = @entries.get(word) else return "{word.name} has no finished entry"
  "{word.name} r{page.revision} by {page.author.name} = {page.text}"
}

fn Model.outdated_entries(self, who: Name) -> List<Word> {
  desk = @desks[who]
  Word.all.filter(word => {
    (desk.drafts.has(word) or desk.seen_entries.has(word))
      and (desk.seen_entries.get(word) else 0) != @entry_revision(word)
  })
}

fn Model.outdated_drafts(self, who: Name) -> List<(Word, Person)> {
  seen = @desks[who].seen_drafts
  seen.keys().filter(key => @page(key).revision != seen[key])
}

pub fn Model.to_review(self, who: Name) -> List<Text> {
  @desks[who].lost_drafts.map(lost => lost.0)
    + @outdated_entries(who).map(word => "{word.name}")
    + @outdated_drafts(who).map(key => draft_name(key.0, key.1))
}

// The transaction, and all that it depends on, directly or indirectly.
fn Model.needed_by(self, who: Name) -> List<Name> {
  var needed = Set.of([who])
  loop {
    more = needed.keys().flat_map(reader => @dependencies(reader))
    if more.all(holder => needed.has(holder)) { return needed.keys() }
    needed.extend(more)
  }
}

fn Model.still_editing(self, people: [Name]) -> List<Name> {
  people.filter(who => not @desks[who].is_waiting)
}

fn Model.waiting_lines(self, who: Name) -> List<Text> {
  awaited = @still_editing(@needed_by(who))
  var lines: List<Text> = ["waiting for {named(awaited)}"]
  for word, _ in @desks[who].drafts {
    stuck = awaited.filter(reader => {
      @outdated_drafts(reader).has((word, who.editor)) and not @is_invited(reader, word, who)
    })

    if stuck.is_empty() { continue }
    editors = each_once(stuck.map(reader => reader.editor))
    lines.push("{editors} can't review your {word.name} until you share it")
  }

  lines
}

pub fn Model.status(self, who: Name) -> List<Text> {
  others = @desks.keys().filter(other => other.editor == who.editor and other != who)
  if others.is_empty() { return @own_status(who) }
  @own_status(who) + ["also open: {named(others)}"]
}

fn Model.own_status(self, who: Name) -> List<Text> {
  desk = @desks.get(who) else return ["no open transaction"]
  var lines: List<Text> = if desk.is_waiting { @waiting_lines(who) } else { ["editing"] }
  for word, page in desk.drafts {
    invited = Person.all.filter(person => desk.invitations.has((word, person)))
    names = invited.map(person => " @{person.name}").join("")
    lines.push("draft {word.name} r{page.revision}{names} = {page.text}")
  }

  for (name, seen) in desk.lost_drafts { lines.push("to review {name}: read r{seen}, now gone") }
  for (word, author), seen in desk.seen_drafts {
    lines.push(reading_line(draft_name(word, author), seen, @page((word, author)).revision))
  }

  for word, page in @entries {
    if desk.drafts.has(word) or desk.seen_entries.has(word) {
      lines.push(reading_line(word.name, desk.seen_entries.get(word) else 0, page.revision))
    }
  }

  lines
}

fn reading_line(name: Str, seen: Int, now: Int) -> Text {
  if seen == now { return "read {name} r{seen}" }
  if seen == 0 { return "to review {name}: not read, now r{now}" }
  "to review {name}: read r{seen}, now r{now}"
}

pub fn Model.entry_lines(self) -> List<Text> {
  if @entries.is_empty() { return ["no finished entries"] }
  @entries.keys().map(word => @entry_line(word)).sorted()
}

// The line that `groups` has for this transaction.
pub fn Model.group_line(self, who: Name) -> Text {
  group = @needed_by(who).filter(other => @needed_by(other).has(who))
  before = @desks.keys().filter(holder => {
    not group.has(holder) and group.any(member => @dependencies(member).has(holder))
  })

  editing = @still_editing(group)
  var line = "group of {named(group)}"
  if not before.is_empty() { line.add("; after {named(before)}") }
  if not editing.is_empty() { line.add("; {named(editing)} still editing") }
  line
}

fn Model.history_line(self, who: Name) -> Text {
  desk = @desks[who]
  written = desk.drafts.map((word, page) => (word, page.revision))
  seen = desk.seen_drafts.map((key, revision) => (key.0, revision))
    + desk.seen_entries.map((word, revision) => (word, revision)).filter(pair => pair.1 != 0)
  "commit {@commit_count}: {who.spelled()} wrote {versions(written)}; read {versions(seen)}"
}

fn versions(pairs: [(Word, Int)]) -> Text {
  if pairs.is_empty() { return "nothing" }
  listed(pairs.map(((word, revision)) => "{word.name} r{revision}"))
}

pub fn Model.notices(self, who: Name) -> List<Text> {
  @letters.keys().filter(letter => letter.to == who).map(letter => letter.words)
}

fn Model.deliver(edit self, who: Name) {
  @replies += @notices(who)
  @letters.retain(letter => letter.to != who)
}

// Returns false if the step is refused. It doesn't commit anything.
pub fn Model.take_step(edit self, step: Step, text: Str) -> Bool {
  @replies = []
  letters = @letters.keys().filter(letter => letter.to.editor == step.who)
  @news = letters.map(letter => "{letter.to.spelled()}: notice: {letter.words}")
  @letters.retain(letter => letter.to.editor != step.who)
  if @refusal(step.name(), step.request) is some(reason) {
    if step.request is :move(_, _) | :withdraw(_) { @blocked.add(step.name()) }
    if reason.contains("too many readings") { @over_limit_count += 1 }
    @replies.push("refused: {reason}")
    return false
  }

  if step.request is :commit and @blocked.has(step.name()) {
    @blocked.swap_remove(step.name())
    @replies.push("refused: a move or withdrawal was refused, so check your drafts and ask again")
    return false
  }

  @act(step.name(), step.request, text)
  @send_back()
  true
}

fn Model.refusal(self, who: Name, request: Request) -> Text? {
  if request is :status { return none }
  if request is :begin {
    return if @desks.has(who) { "you already have an open transaction" } else { none }
  }

  if request is :share(_, other) and other == who.editor { return "that's your own draft" }
  if request is :unshare(_, one, other) and [one, other].has(who.editor) {
    return "that's your own draft"
  }

  if request is :read_draft(word, author)
      and not (@find(word, author) is some(holder)
        and holder != who
        and @is_invited(who, word, holder)) {
    if author == who.editor { return "that's your own draft" }
    return "{author.name} has no draft of {word.name} that's shared with you"
  }

  desk = @desks.get(who) else return "you have no open transaction, so begin one"
  is_editing = match request {
    :write(_) | :withdraw(_) | :move(_, _) => true
    :read_entry(word) => not desk.seen_entries.has(word)
    :read_draft(word, author) => not desk.seen_drafts.has((word, author))
    else => false
  }

  if is_editing and desk.is_waiting { return "you're waiting to commit, so resume first" }
  if request is :write(word)
        | :share(word, _)
        | :unshare(word, _, _)
        | :withdraw(word)
        | :move(word, _)
      and @find(word, who.editor) is some(holder)
      and holder != who {
    return "your draft of {word.name} is in {holder.spelled()}"
  }

  match request {
    :share(word, _) | :unshare(word, _, _) | :withdraw(word) | :move(word, _)
        if not desk.drafts.has(word) => {
      "you have no draft of {word.name}"
    }
    :unshare(word, one, other) => {
      strangers = [one, other].filter(person => not desk.invitations.has((word, person)))
      if strangers.is_empty() { return none }
      "{word.name} isn't shared with {each_once(strangers)}"
    }
    :move(_, to) if to.editor != who.editor or to == who => {
      "{to.spelled()} isn't another transaction of yours"
    }
    :commit | :move(_, _) if not @to_review(who).is_empty() => {
      "you have to review {listed(@to_review(who))}"
    }
    :move(_, to) if @desks.get(to)?.is_waiting == true => "{to.spelled()} has to resume first"
    :move(_, to) if @desks.has(to) and not @to_review(to).is_empty() => {
      "{to.spelled()} has to review first"
    }
    :move(word, to) => {
      var moved = copy self
      moved.move(who, word, to)
      count = moved.reading_count(who.editor)
      if count <= @reading_count(who.editor) or count <= @max_readings { return none }
      "you have too many readings to move {word.name}"
    }
    :resume if not desk.is_waiting => "you aren't waiting to commit"
    else => none
  }
}

fn Model.reading_count(self, editor: Person) -> Int {
  desks = @desks.filter((who, _) => who.editor == editor).values()
  desks.sum(desk => desk.seen_drafts.size + desk.seen_entries.size + desk.lost_drafts.size)
}

fn Model.act(edit self, who: Name, request: Request, text: Str) {
  match request {
    :begin => {
      @desks[who] = Desk {}
      @replies.push("began")
    }
    :write(word) => {
      @write(who, word, text)
      @replies.push("drafted {word.name} r{@desks[who].drafts[word].revision}")
    }
    :share(word, colleague) => {
      if @desks[who].invitations.add((word, colleague)) {
        @letters.add(@invitation(who, word, colleague))
      }

      @replies.push("shared {word.name} with {colleague.name}")
    }
    :unshare(word, one, other) => {
      @unshare_count += 1
      for colleague in [one, other] {
        @desks[who].invitations.swap_remove((word, colleague))
        @letters.swap_remove(@invitation(who, word, colleague))
      }

      @replies.push("stopped sharing {word.name} with {each_once([one, other])}")
    }
    :withdraw(word) => {
      @withdraw(who, word)
      @replies.push("withdrew {word.name}")
    }
    :move(word, to) => {
      @move(who, word, to)
      @replies.push("moved {word.name} to {to.spelled()}")
    }
    :read_entry(word) => @show_entry(who, word)
    :read_draft(word, author) => @show_draft(who, word, author)
    :review => {
      if @to_review(who).is_empty() { @replies.push("nothing to review") }
      for word in @outdated_entries(who) { @show_entry(who, word) }
      for (word, author) in @outdated_drafts(who) { @review_draft(who, word, author) }
      @replies += @desks[who].lost_drafts.map(lost => "the {lost.0} that you read is gone")
      @desks[who].lost_drafts = []
    }
    :commit => @desks[who].is_waiting = true
    :resume => {
      @desks[who].is_waiting = false
      @replies.push("resumed editing")
    }
    :abort => {
      for word in @desks[who].drafts.keys() { @withdraw(who, word) }
      @desks.swap_remove(who)
      @replies.push("aborted")
    }
    :status => @replies += @status(who)
  }
}

fn Model.invitation(self, holder: Name, word: Word, colleague: Person) -> Letter {
  Letter {
    to: Name { editor: colleague },
    words: "you're invited to read {draft_name(word, holder.editor)}",
    first_revision: @desks[holder].drafts[word].first_revision,
  }
}

fn Model.review_draft(edit self, who: Name, word: Word, author: Person) {
  if @is_invited(who, word, @holder((word, author))) {
    @show_draft(who, word, author)
  } else {
    @withheld_count += 1
    name = draft_name(word, author)
    @replies.push("{name} is no longer shared with you, so ask {author.name} to share it")
  }
}

fn Model.show_entry(edit self, who: Name, word: Word) {
  @replies.push(@entry_line(word))
  @desks[who].seen_entries[word] = @entry_revision(word)
}

fn Model.show_draft(edit self, who: Name, word: Word, author: Person) {
  page = @page((word, author))
  @replies.push("{draft_name(word, author)} r{page.revision} = {page.text}")
  @desks[who].seen_drafts[(word, author)] = page.revision
}

fn Model.write(edit self, who: Name, word: Word, text: Str) {
  if @desks[who].drafts.get(word)?.text == text { return }
  @last_revision += 1
  first_revision = @desks[who].drafts.get(word)?.first_revision else @last_revision
  @desks[who].drafts[word] = Page {
    text,
    revision: @last_revision,
    author: who.editor,
    first_revision,
  }

  @tell_readers(word, who.editor, "has changed, so review it")
}

fn Model.withdraw(edit self, who: Name, word: Word) {
  @tell_readers(word, who.editor, "was withdrawn, so review your work")
  @desks[who].drafts.swap_remove(word)
  @desks[who].invitations.retain(invitation => invitation.0 != word)
  for _, edit desk in @desks {
    seen = desk.seen_drafts.swap_remove((word, who.editor)) else continue
    desk.lost_drafts.push((draft_name(word, who.editor), seen))
  }
}

fn Model.move(edit self, who: Name, word: Word, to: Name) {
  @move_count += 1
  before = copy @desks[who]
  @desks[who].drafts.swap_remove(word)
  @desks[who].invitations.retain(invitation => invitation.0 != word)

  var desk = @desks.get(to) else Desk {}
  desk.drafts[word] = before.drafts[word]
  desk.invitations.extend(before.invitations.keys().filter(invitation => invitation.0 == word))
  for entry, seen in before.seen_entries { desk.seen_entries[entry] = seen }
  for key, seen in before.seen_drafts { desk.seen_drafts[key] = seen }
  for own in desk.drafts.keys() { desk.seen_drafts.swap_remove((own, to.editor)) }
  @desks[to] = desk
}

fn Model.tell_readers(edit self, word: Word, author: Person, news: Str) {
  first_revision = @page((word, author)).first_revision
  for to, desk in @desks {
    if desk.seen_drafts.has((word, author)) {
      @letters.add(Letter { to, words: "{draft_name(word, author)} {news}", first_revision })
    }
  }
}

fn Model.send_back(edit self) {
  for who in @desks.keys() {
    if not @to_review(who).is_empty() { @desks[who].is_waiting = false }
  }
}

// Each set of waiting transactions that depend on nobody else, and of which no part could go alone.
pub fn Model.ready_groups(self) -> List<List<Name>> {
  var sets: List<List<Name>> = [[]]
  for who in @names() {
    if @desks[who].is_waiting { sets += sets.map(set => set + [who]) }
  }

  closed = sets[1..].filter(set => {
    set.all(who => @dependencies(who).all(holder => set.has(holder)))
  })

  closed.filter(set => not closed.any(part => part != set and part.all(who => set.has(who))))
}

// Every way that an editor's request to commit can end, given the groups that committed, in order.
// That order is free, and so is the moment at which a group that can't commit is sent back.
pub fn Model.endings(self, who: Name, commits: [List<Name>]) -> List<Model> {
  ready = @ready_groups()
  if ready.is_empty() and commits.is_empty() {
    var ending = copy self
    ending.deliver(who)
    if @desks.get(who)?.is_waiting == true { ending.replies += @waiting_lines(who) }
    return [ending]
  }

  ready.flat_map(group => {
    var next = copy self
    if next.send_back_rivals(group) or next.send_back_unread(group) {
      return next.endings(who, commits)
    }

    if commits.first() != group { return [] }
    next.commit(group)
    if not group.has(who) { next.replies.push("that let {named(group)} commit") }
    next.endings(who, commits[1..])
  })
}

// Returns false if the group has no rivals.
fn Model.send_back_rivals(edit self, group: [Name]) -> Bool {
  for word in Word.all {
    authors = group.filter(who => @desks[who].drafts.has(word))
    for to in authors {
      others = authors.filter(who => who != to)
      if others.is_empty() { continue }
      reason = "{word.name} is also drafted by {named(others)} in your group, which can keep one"
      @letters.add(Letter { to, words: "sent back, as {reason}" })
      @desks[to].is_waiting = false
    }
  }

  if @still_editing(group).is_empty() { return false }
  @rivalry_count += 1
  true
}

// Returns false if each member has read every draft that would replace an entry they've read.
fn Model.send_back_unread(edit self, group: [Name]) -> Bool {
  for author in group {
    for word, page in copy @desks[author].drafts {
      readers = group.filter(who => {
        who != author
          and @desks[who].seen_entries.has(word)
          and not @desks[who].seen_drafts.has((word, author.editor))
      })

      uninvited = readers.filter(who => not @is_invited(who, word, author))
      for to in readers {
        remedy: Text = if uninvited.has(to) {
          "ask {author.editor.name} to share it"
        } else {
          "read it"
        }

        name = draft_name(word, author.editor)
        words = "sent back, as {name} would replace what you read, so {remedy}"
        @letters.add(Letter { to, words, first_revision: page.first_revision })
        @desks[to].is_waiting = false
      }

      if uninvited.is_empty() { continue }
      editors = Set.of(uninvited.map(who => "{who.editor.name}")).keys()
      reason = "{listed(editors)} must read your {word.name}, so share or withdraw it"
      @letters.add(Letter { to: author, words: "sent back, as {reason}" })
      @desks[author].is_waiting = false
    }
  }

  if @still_editing(group).is_empty() { return false }
  @unread_count += 1
  true
}

fn Model.commit(edit self, group: [Name]) {
  @commit_count += 1
  @history += group.map(who => @history_line(who))
  if group.size > 1 { @circle_count += 1 }
  pages = group.flat_map(who => @desks[who].drafts.map((word, page) => (word, page)))
  @desks.retain((who, _) => not group.has(who))
  for to in group {
    others = group.filter(who => who != to)
    company: Text = if others.is_empty() { "" } else { " together with {named(others)}" }
    @letters.add(Letter { to, words: "committed{company}" })
  }

  for (word, page) in pages {
    @entries[word] = page
    for to, edit desk in @desks {
      if desk.seen_drafts.swap_remove((word, page.author)) is some(seen) {
        if seen == page.revision {
          desk.seen_entries[word] = seen
          continue
        }

        desk.lost_drafts.push((draft_name(word, page.author), seen))
        _ = desk.seen_entries.get_or_insert(word, 0)
      }

      if desk.seen_entries.has(word) or desk.drafts.has(word) {
        @letters.add(Letter { to, words: "{word.name} has a new finished entry, so review it" })
      }
    }
  }

  @send_back()
}
