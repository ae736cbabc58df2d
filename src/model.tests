// A slow, plain model of SPEC.md and NOTES.md, which calls none of the program's code. It says what
// each request prints, and its record of readings is written where it prints them. It finds groups
// by trying every set of editors.
import random

pub type Person = ana | bruno | carla | dora | eva | fidel | gabi | hugo
pub type Word = wasi | yaku | inti | killa | mayu | nina | sara | tuta

pub type Move =
  | begin
  | write(Word)
  | share(Word, Person)
  | withdraw(Word)
  | read_entry(Word)
  | read_draft(Word, Person)
  | review
  | commit
  | resume
  | abort
  | status

pub data Step { who: Person, move: Move }

// `text` is what to write, if the step is a write.
pub fn Step.line(self, text: Str) -> Text {
  request: Text = match @move {
    :begin => "begin"
    :write(word) => "write {word.name} = {text}"
    :share(word, colleague) => "share {word.name} @{colleague.name}"
    :withdraw(word) => "withdraw {word.name}"
    :read_entry(word) => "read {word.name}"
    :read_draft(word, author) => "read {word.name} @{author.name}"
    :review => "review"
    :commit => "commit"
    :resume => "resume"
    :abort => "abort"
    :status => "status"
  }

  "{@who.name}: {request}"
}

// The same step among the first four editors and headwords, where steps overlap more often.
pub fn Step.among_four(self) -> Step {
  move: Move = match @move {
    :write(word) => :write(word.folded())
    :share(word, colleague) => :share(word.folded(), colleague.folded())
    :withdraw(word) => :withdraw(word.folded())
    :read_entry(word) => :read_entry(word.folded())
    :read_draft(word, author) => :read_draft(word.folded(), author.folded())
    else => @move
  }

  Step { who: @who.folded(), move }
}

pub fn Person.folded(self) -> Person { Person.all[Int(self) % 4] }
fn Word.folded(self) -> Word { Word.all[Int(self) % 4] }

pub data Page { text: Text, revision: Int, author: Person, first_revision: Int }

pub data Desk {
  drafts: Map<Word, Page> = Map(),
  invitations: Set<(Word, Person)> = Set(),
  seen_drafts: Map<(Word, Person), Int> = Map(),
  seen_entries: Map<Word, Int> = Map(),  // 0 if there was none
  lost_drafts: List<(Text, Int)> = [],   // the name of each, and the revision that was seen
  is_waiting: Bool = false,
}

// Notices with the same words aren't repeats if they're about different drafts.
pub data Letter { to: Person, words: Text, first_revision: Int = 0 }

pub data Model {
  entries: Map<Word, Page> = Map(),
  desks: Map<Person, Desk> = Map(),
  letters: Set<Letter> = Set(),
  last_revision: Int = 0,
  history: List<Text> = [],
  commit_count: Int = 0,
  replies: List<Text> = [],  // to the latest step
  circle_count: Int = 0,
  rivalry_count: Int = 0,
  unread_count: Int = 0,
}

fn listed(items: [Text]) -> Text {
  var text = ""
  for at, item in items.sorted() {
    if at > 0 {
      text.add(if at == items.size - 1 { " and " } else { ", " })
    }

    text.add(item)
  }

  text
}

fn named(people: [Person]) -> Text { listed(people.map(who => "{who.name}")) }

fn draft_name(word: Word, author: Person) -> Text { "{word.name} @{author.name}" }

fn Model.entry_revision(self, word: Word) -> Int { @entries.get(word)?.revision else 0 }

fn Model.entry_line(self, word: Word) -> Text {
  page = @entries.get(word) else return "{word.name} has no finished entry"
  "{word.name} r{page.revision} by {page.author.name} = {page.text}"
}

fn Model.outdated_entries(self, who: Person) -> List<Word> {
  desk = @desks[who]
  Word.all.filter(word => {
    (desk.drafts.has(word) or desk.seen_entries.has(word))
      and (desk.seen_entries.get(word) else 0) != @entry_revision(word)
  })
}

fn Model.outdated_drafts(self, who: Person) -> List<(Word, Person)> {
  seen = @desks[who].seen_drafts
  seen.keys().filter(key => @desks[key.1].drafts[key.0].revision != seen[key])
}

pub fn Model.to_review(self, who: Person) -> List<Text> {
  @desks[who].lost_drafts.map(lost => lost.0)
    + @outdated_entries(who).map(word => "{word.name}")
    + @outdated_drafts(who).map(key => draft_name(key.0, key.1))
}

// The editor, and all whom they depend on, directly or indirectly.
fn Model.needed_by(self, who: Person) -> List<Person> {
  var needed = Set.of([who])
  for _ in Person.all {
    for reader in needed.keys() {
      needed.extend(@desks[reader].seen_drafts.map((key, _) => key.1))
    }
  }

  Person.all.filter(person => needed.has(person))
}

fn Model.still_editing(self, people: [Person]) -> List<Person> {
  people.filter(who => not @desks[who].is_waiting)
}

fn Model.waiting_line(self, who: Person) -> Text {
  "waiting for {named(@still_editing(@needed_by(who)))}"
}

pub fn Model.status(self, who: Person) -> List<Text> {
  desk = @desks.get(who) else return ["no open transaction"]
  var lines: List<Text> = [if desk.is_waiting { @waiting_line(who) } else { "editing" }]
  for word, page in desk.drafts {
    invited = Person.all.filter(person => desk.invitations.has((word, person)))
    names = invited.map(person => " @{person.name}").join("")
    lines.push("draft {word.name} r{page.revision}{names} = {page.text}")
  }

  for (name, seen) in desk.lost_drafts { lines.push("to review {name}: read r{seen}, now gone") }
  for (word, author), seen in desk.seen_drafts {
    lines.push(reading_line(draft_name(word, author), seen, @desks[author].drafts[word].revision))
  }

  for word, page in @entries {
    if desk.drafts.has(word) or desk.seen_entries.has(word) {
      lines.push(reading_line(word.name, desk.seen_entries.get(word) else 0, page.revision))
    }
  }

  lines
}

fn reading_line(name: Str, seen: Int, now: Int) -> Text {
  if seen == now { return "read {name} r{seen}" }
  if seen == 0 { return "to review {name}: not read, now r{now}" }
  "to review {name}: read r{seen}, now r{now}"
}

pub fn Model.entry_lines(self) -> List<Text> {
  if @entries.is_empty() { return ["no finished entries"] }
  @entries.keys().map(word => @entry_line(word)).sorted()
}

// The line that `groups` has for this editor.
pub fn Model.group_line(self, who: Person) -> Text {
  group = @needed_by(who).filter(other => @needed_by(other).has(who))
  before = Person.all.filter(author => {
    not group.has(author)
      and group.any(member => @desks[member].seen_drafts.any((key, _) => key.1 == author))
  })

  editing = @still_editing(group)
  var line = "group of {named(group)}"
  if not before.is_empty() { line.add("; after {named(before)}") }
  if not editing.is_empty() { line.add("; {named(editing)} still editing") }
  line
}

fn Model.history_line(self, who: Person) -> Text {
  desk = @desks[who]
  written = desk.drafts.map((word, page) => (word, page.revision))
  seen = desk.seen_drafts.map((key, revision) => (key.0, revision))
    + desk.seen_entries.map((word, revision) => (word, revision)).filter(pair => pair.1 != 0)
  "commit {@commit_count}: {who.name} wrote {versions(written)}; read {versions(seen)}"
}

fn versions(pairs: [(Word, Int)]) -> Text {
  if pairs.is_empty() { return "nothing" }
  listed(pairs.map(((word, revision)) => "{word.name} r{revision}"))
}

pub fn Model.notices(self, who: Person) -> List<Text> {
  @letters.keys().filter(letter => letter.to == who).map(letter => letter.words)
}

fn Model.deliver(edit self, who: Person, prefix: Str) {
  @replies += @notices(who).map(words => "{prefix}{words}")
  @letters.retain(letter => letter.to != who)
}

// Returns false if the step is refused. It doesn't commit anything.
pub fn Model.take_step(edit self, step: Step, text: Str) -> Bool {
  @replies = []
  @deliver(step.who, "notice: ")
  if @refusal(step.who, step.move) is some(reason) {
    @replies.push("refused: {reason}")
    return false
  }

  @act(step.who, step.move, text)
  @send_back()
  true
}

fn Model.refusal(self, who: Person, move: Move) -> Text? {
  if move is :status { return none }
  if move is :begin {
    return if @desks.has(who) { "you already have an open transaction" } else { none }
  }

  if move is :share(_, other) | :read_draft(_, other) and other == who {
    return "that's your own draft"
  }

  if move is :read_draft(word, author)
      and not (@desks.has(author) and @desks[author].invitations.has((word, who))) {
    return "{author.name} has no draft of {word.name} that's shared with you"
  }

  desk = @desks.get(who) else return "you have no open transaction, so begin one"
  is_editing = match move {
    :write(_) | :withdraw(_) => true
    :read_entry(word) => not desk.seen_entries.has(word)
    :read_draft(word, author) => not desk.seen_drafts.has((word, author))
    else => false
  }

  if is_editing and desk.is_waiting { return "you're waiting to commit, so resume first" }
  match move {
    :share(word, _) | :withdraw(word) if not desk.drafts.has(word) => {
      "you have no draft of {word.name}"
    }
    :commit if not @to_review(who).is_empty() => "you have to review {listed(@to_review(who))}"
    :resume if not desk.is_waiting => "you aren't waiting to commit"
    else => none
  }
}

fn Model.act(edit self, who: Person, move: Move, text: Str) {
  match move {
    :begin => {
      @desks[who] = Desk {}
      @replies.push("began")
    }
    :write(word) => {
      @write(who, word, text)
      @replies.push("drafted {word.name} r{@desks[who].drafts[word].revision}")
    }
    :share(word, colleague) => {
      if @desks[who].invitations.add((word, colleague)) {
        words = "you're invited to read {draft_name(word, who)}"
        first_revision = @desks[who].drafts[word].first_revision
        @letters.add(Letter { to: colleague, words, first_revision })
      }

      @replies.push("shared {word.name} with {colleague.name}")
    }
    :withdraw(word) => {
      @withdraw(who, word)
      @replies.push("withdrew {word.name}")
    }
    :read_entry(word) => @show_entry(who, word)
    :read_draft(word, author) => @show_draft(who, word, author)
    :review => {
      if @to_review(who).is_empty() { @replies.push("nothing to review") }
      for word in @outdated_entries(who) { @show_entry(who, word) }
      for (word, author) in @outdated_drafts(who) { @show_draft(who, word, author) }
      @replies += @desks[who].lost_drafts.map(lost => "the {lost.0} that you read is gone")
      @desks[who].lost_drafts = []
    }
    :commit => @desks[who].is_waiting = true
    :resume => {
      @desks[who].is_waiting = false
      @replies.push("resumed editing")
    }
    :abort => {
      for word in @desks[who].drafts.keys() { @withdraw(who, word) }
      @desks.swap_remove(who)
      @replies.push("aborted")
    }
    :status => @replies += @status(who)
  }
}

fn Model.show_entry(edit self, who: Person, word: Word) {
  @replies.push(@entry_line(word))
  @desks[who].seen_entries[word] = @entry_revision(word)
}

fn Model.show_draft(edit self, who: Person, word: Word, author: Person) {
  page = @desks[author].drafts[word]
  @replies.push("{draft_name(word, author)} r{page.revision} = {page.text}")
  @desks[who].seen_drafts[(word, author)] = page.revision
}

fn Model.write(edit self, author: Person, word: Word, text: Str) {
  if @desks[author].drafts.get(word)?.text == text { return }
  @last_revision += 1
  first_revision = @desks[author].drafts.get(word)?.first_revision else @last_revision
  @desks[author].drafts[word] = Page { text, revision: @last_revision, author, first_revision }
  @tell_readers(word, author, "has changed, so review it")
}

fn Model.withdraw(edit self, author: Person, word: Word) {
  @tell_readers(word, author, "was withdrawn, so review your work")
  @desks[author].drafts.swap_remove(word)
  @desks[author].invitations.retain(invitation => invitation.0 != word)
  for _, edit desk in @desks {
    seen = desk.seen_drafts.swap_remove((word, author)) else continue
    desk.lost_drafts.push((draft_name(word, author), seen))
  }
}

fn Model.tell_readers(edit self, word: Word, author: Person, news: Str) {
  first_revision = @desks[author].drafts[word].first_revision
  for to, desk in @desks {
    if desk.seen_drafts.has((word, author)) {
      @letters.add(Letter { to, words: "{draft_name(word, author)} {news}", first_revision })
    }
  }
}

fn Model.send_back(edit self) {
  for who in @desks.keys() {
    if not @to_review(who).is_empty() { @desks[who].is_waiting = false }
  }
}

// Each set of waiting editors who depend on nobody else, and of which no part could go alone.
pub fn Model.ready_groups(self) -> List<List<Person>> {
  var sets: List<List<Person>> = [[]]
  for who in Person.all {
    if @desks.get(who)?.is_waiting == true { sets += sets.map(set => set + [who]) }
  }

  closed = sets[1..].filter(set => {
    set.all(who => @desks[who].seen_drafts.all((key, _) => set.has(key.1)))
  })

  closed.filter(set => not closed.any(part => part != set and part.all(who => set.has(who))))
}

// Every way that an editor's request to commit can end, given the groups that committed, in order.
// That order is free, and so is the moment at which a group that can't commit is sent back.
pub fn Model.endings(self, who: Person, commits: [List<Person>]) -> List<Model> {
  ready = @ready_groups()
  if ready.is_empty() and commits.is_empty() {
    var ending = copy self
    ending.deliver(who, "")
    if @desks.get(who)?.is_waiting == true { ending.replies.push(@waiting_line(who)) }
    return [ending]
  }

  ready.flat_map(group => {
    var next = copy self
    if next.send_back_rivals(group) or next.send_back_unread(group) {
      return next.endings(who, commits)
    }

    if commits.first() != group { return [] }
    next.commit(group)
    if not group.has(who) { next.replies.push("that let {named(group)} commit") }
    next.endings(who, commits[1..])
  })
}

// Returns false if the group has no rivals.
fn Model.send_back_rivals(edit self, group: [Person]) -> Bool {
  for word in Word.all {
    authors = group.filter(who => @desks[who].drafts.has(word))
    for to in authors {
      others = authors.filter(who => who != to)
      if others.is_empty() { continue }
      reason = "{word.name} is also drafted by {named(others)} in your group, which can keep one"
      @letters.add(Letter { to, words: "sent back, as {reason}" })
      @desks[to].is_waiting = false
    }
  }

  if @still_editing(group).is_empty() { return false }
  @rivalry_count += 1
  true
}

// Returns false if each member has read every draft that would replace an entry they've read.
fn Model.send_back_unread(edit self, group: [Person]) -> Bool {
  for author in group {
    for word, page in copy @desks[author].drafts {
      readers = group.filter(who => {
        who != author
          and @desks[who].seen_entries.has(word)
          and not @desks[who].seen_drafts.has((word, author))
      })

      uninvited = readers.filter(who => not @desks[author].invitations.has((word, who)))
      for to in readers {
        remedy: Text = if uninvited.has(to) { "ask {author.name} to share it" } else { "read it" }
        words = "sent back, as {draft_name(word, author)} would replace what you read, so {remedy}"
        @letters.add(Letter { to, words, first_revision: page.first_revision })
        @desks[to].is_waiting = false
      }

      if uninvited.is_empty() { continue }
      reason = "{named(uninvited)} must read your {word.name}, so share or withdraw it"
      @letters.add(Letter { to: author, words: "sent back, as {reason}" })
      @desks[author].is_waiting = false
    }
  }

  if @still_editing(group).is_empty() { return false }
  @unread_count += 1
  true
}

fn Model.commit(edit self, group: [Person]) {
  @commit_count += 1
  @history += group.map(who => @history_line(who))
  if group.size > 1 { @circle_count += 1 }
  pages = group.flat_map(who => @desks[who].drafts.map((word, page) => (word, page)))
  @desks.retain((who, _) => not group.has(who))
  for to in group {
    others = group.filter(who => who != to)
    company: Text = if others.is_empty() { "" } else { " together with {named(others)}" }
    @letters.add(Letter { to, words: "committed{company}" })
  }

  for (word, page) in pages {
    @entries[word] = page
    for to, edit desk in @desks {
      if desk.seen_drafts.swap_remove((word, page.author)) is some(seen) {
        if seen == page.revision {
          desk.seen_entries[word] = seen
          continue
        }

        desk.lost_drafts.push((draft_name(word, page.author), seen))
        _ = desk.seen_entries.get_or_insert(word, 0)
      }

      if desk.seen_entries.has(word) or desk.drafts.has(word) {
        @letters.add(Letter { to, words: "{word.name} has a new finished entry, so review it" })
      }
    }
  }

  @send_back()
}

// Steps that are drawn evenly are mostly refused, so these lean toward forming circles. They use
// four editors.
pub fn busy_steps(seed: u32, rounds: Int) -> List<Step> {
  var rng = random.new(seed), steps = List<Step>()
  for _ in 0..rounds {
    (mine, theirs) = (rng.below(4), rng.below(4))
    (who, other) = (Person.all[mine], Person.all[theirs])
    word = Word.all[if rng.below(12) == 0 { rng.below(4) } else { theirs }]
    moves: List<(Person, Move)> = match rng.below(20) {
      0..=2 => [(other, :begin), (other, :write(word))]
      3..=5 => [(other, :share(word, who)), (who, :begin), (who, :read_draft(word, other))]
      6..=10 => [
        (other, :begin),
        (other, :write(word)),
        (other, :share(word, who)),
        (who, :begin),
        (who, :read_draft(word, other)),
      ]
      11 => Person.all.flat_map(person => [(person, Move.review), (person, Move.commit)])
      12 | 13 => [(who, :review), (who, :commit)]
      14 | 15 => [(who, :commit)]
      16 => [(who, :read_entry(word)), (other, :status)]
      17 => [(who, :read_draft(word, other))]
      18 => [(other, :withdraw(word))]
      else => [(who, if rng.below(2) == 0 { :resume } else { :abort })]
    }

    steps += moves.map(((person, move)) => Step { who: person, move })
  }

  steps
}

// All eight editors draft an entry, read a few of each other's, and ask to commit in any order.
// That makes long chains, and several circles that depend on each other.
pub fn tangled_steps(seed: u32, rounds: Int) -> List<Step> {
  var rng = random.new(seed), moves = List<(Person, Move)>()
  for _ in 0..rounds {
    words =
      Person.all.map(who => Word.all[if rng.below(10) == 0 { rng.below(8) } else { Int(who) }])
    for at, who in Person.all {
      moves += [(who, :abort), (who, :begin), (who, :write(words[at])), (who, :review)]
    }

    for _ in 0..4 + rng.below(12) {
      (who, at) = (Person.all[rng.below(8)], rng.below(8))
      moves += [
        (Person.all[at], :share(words[at], who)),
        (who, :read_draft(words[at], Person.all[at])),
      ]
      if rng.below(8) == 0 { moves.push((who, :read_entry(Word.all[rng.below(8)]))) }
    }

    var order = copy Person.all
    rng.shuffle(edit order)
    for who in order[..] + order {
      moves += [(who, :review), (who, :commit)]
      if rng.below(12) == 0 { moves += [(who, :resume), (who, :write(words[Int(who)]))] }
    }
  }

  moves.map(((who, move)) => Step { who, move })
}

// Four editors look up entries and redraft them. They share and read some of the drafts, and ask to
// commit after each. So circles often hold a replacement that's read, unread or not even shared.
pub fn replacing_steps(seed: u32, rounds: Int) -> List<Step> {
  var rng = random.new(seed), moves = List<(Person, Move)>()
  people = Person.all[..4]
  for _ in 0..rounds {
    for at, who in people {
      moves += [(who, :abort), (who, :begin), (who, :write(Word.all[at]))]
      moves.push((who, :write(Word.all[at + 4])))
      for _ in 0..rng.below(4) { moves.push((who, :read_entry(Word.all[rng.below(8)]))) }
    }

    for turn in 0..20 {
      (who, at) = (people[rng.below(4)], rng.below(8))
      (author, word) = (people[at % 4], Word.all[at])
      moves.push((author, :share(word, who)))
      if rng.below(3) > 0 { moves.push((who, :read_draft(word, author))) }
      if turn > 10 {
        moves += people.flat_map(one => [(one, Move.review), (one, Move.commit)])
      }
    }
  }

  moves.map(((who, move)) => Step { who, move })
}
