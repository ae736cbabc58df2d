// A slow, plain model of SPEC.md and NOTES.md, which calls none of the program's code. It has no
// revision numbers: every write has a new text, and it remembers the texts that editors were shown.
// It finds groups by trying every set of editors.
import random

pub type Person = ana | bruno | carla | dora
pub type Word = wasi | yaku | inti | killa

pub type Move =
  | begin
  | write(Word)
  | share(Word, Person)
  | withdraw(Word)
  | read_entry(Word)
  | read_draft(Word, Person)
  | review
  | commit
  | resume
  | abort

pub data Step { who: Person, move: Move }

// `text` is what to write, if the step is a write.
pub fn Step.line(self, text: Str) -> Text {
  request: Text = match @move {
    :begin => "begin"
    :write(word) => "write {word.name} = {text}"
    :share(word, colleague) => "share {word.name} @{colleague.name}"
    :withdraw(word) => "withdraw {word.name}"
    :read_entry(word) => "read {word.name}"
    :read_draft(word, author) => "read {word.name} @{author.name}"
    :review => "review"
    :commit => "commit"
    :resume => "resume"
    :abort => "abort"
  }

  "{@who.name}: {request}"
}

pub data Desk {
  drafts: Map<Word, Text> = Map(),
  invitations: Set<(Word, Person)> = Set(),
  seen_drafts: Map<(Word, Person), Text> = Map(),
  seen_entries: Map<Word, Text> = Map(),  // "" if there was none
  has_lost_a_draft: Bool = false,
  is_waiting: Bool = false,
}

pub data Model { entries: Map<Word, Text> = Map(), desks: Map<Person, Desk> = Map() }

fn Model.entry(self, word: Word) -> Text { @entries.get(word) else "" }

fn Model.outdated_entries(self, who: Person) -> List<Word> {
  desk = @desks[who]
  Word.all.filter(word => {
    (desk.drafts.has(word) or desk.seen_entries.has(word))
      and (desk.seen_entries.get(word) else "") != @entry(word)
  })
}

pub fn Model.must_review(self, who: Person) -> Bool {
  @desks[who].has_lost_a_draft
    or not @outdated_entries(who).is_empty()
    or @desks[who].seen_drafts.any((key, text) => @desks[key.1].drafts[key.0] != text)
}

// Returns false if the step is refused. It doesn't commit anything.
pub fn Model.take_step(edit self, step: Step, text: Str) -> Bool {
  who = step.who
  if step.move is :begin {
    if @desks.has(who) { return false }
    @desks[who] = Desk {}
    return true
  }

  var desk = @desks.get(who) else return false
  match step.move {
    :begin => {}
    :write(word) => {
      if desk.is_waiting { return false }
      desk.drafts[word] = text
    }
    :share(word, colleague) => {
      if colleague == who or not desk.drafts.has(word) { return false }
      desk.invitations.add((word, colleague))
    }
    :withdraw(word) => {
      if desk.is_waiting or not desk.drafts.has(word) { return false }
      desk.drafts.swap_remove(word)
      desk.invitations.retain(invitation => invitation.0 != word)
      @lose(word, who)
    }
    :read_entry(word) => {
      if desk.is_waiting and not desk.seen_entries.has(word) { return false }
      desk.seen_entries[word] = @entry(word)
    }
    :read_draft(word, author) => {
      if not @desks.has(author) or not @desks[author].invitations.has((word, who)) { return false }
      if desk.is_waiting and not desk.seen_drafts.has((word, author)) { return false }
      desk.seen_drafts[(word, author)] = @desks[author].drafts[word]
    }
    :review => {
      desk.has_lost_a_draft = false
      for word in @outdated_entries(who) { desk.seen_entries[word] = @entry(word) }
      for key in desk.seen_drafts.keys() { desk.seen_drafts[key] = @desks[key.1].drafts[key.0] }
    }
    :commit => {
      if @must_review(who) { return false }
      desk.is_waiting = true
    }
    :resume => {
      if not desk.is_waiting { return false }
      desk.is_waiting = false
    }
    :abort => for word, _ in desk.drafts { @lose(word, who) }
  }

  if step.move is :abort { @desks.swap_remove(who) } else { @desks[who] = desk }
  @send_back()
  true
}

fn Model.lose(edit self, word: Word, author: Person) {
  for _, edit desk in @desks {
    if desk.seen_drafts.swap_remove((word, author)) is not none { desk.has_lost_a_draft = true }
  }
}

fn Model.send_back(edit self) {
  for who in @desks.keys() {
    if @must_review(who) { @desks[who].is_waiting = false }
  }
}

// Each set of waiting editors who depend on nobody else, and of which no part could go alone.
pub fn Model.ready_groups(self) -> List<List<Person>> {
  var sets: List<List<Person>> = [[]]
  for who in Person.all {
    if @desks.get(who)?.is_waiting == true { sets += sets.map(set => set + [who]) }
  }

  closed = sets[1..].filter(set => {
    set.all(who => @desks[who].seen_drafts.all((key, _) => set.has(key.1)))
  })

  closed.filter(set => not closed.any(part => part != set and part.all(who => set.has(who))))
}

pub fn Model.rivals(self, group: [Person]) -> List<Person> {
  group.filter(who => @desks[who].drafts.any((word, _) => {
    group.any(other => other != who and @desks[other].drafts.has(word))
  }))
}

pub fn Model.commit(edit self, group: [Person]) {
  for author in group {
    for word, text in copy @desks[author].drafts {
      @entries[word] = text
      for _, edit desk in @desks {
        seen = desk.seen_drafts.swap_remove((word, author)) else continue
        if seen == text {
          desk.seen_entries[word] = text
        } else {
          desk.has_lost_a_draft = true
          _ = desk.seen_entries.get_or_insert(word, "")
        }
      }
    }
  }

  @desks.retain((who, _) => not group.has(who))
  @send_back()
}

// Steps that are drawn evenly are mostly refused, so these lean toward forming circles.
pub fn busy_steps(seed: u32, rounds: Int) -> List<Step> {
  var rng = random.new(seed), steps = List<Step>()
  for _ in 0..rounds {
    (mine, theirs) = (rng.below(4), rng.below(4))
    (who, other) = (Person.all[mine], Person.all[theirs])
    word = Word.all[if rng.below(12) == 0 { rng.below(4) } else { theirs }]
    moves: List<(Person, Move)> = match rng.below(20) {
      0..=2 => [(other, :begin), (other, :write(word))]
      3..=5 => [(other, :share(word, who)), (who, :begin), (who, :read_draft(word, other))]
      6..=10 => [
        (other, :begin),
        (other, :write(word)),
        (other, :share(word, who)),
        (who, :begin),
        (who, :read_draft(word, other)),
      ]
      11 => Person.all.flat_map(person => [(person, Move.review), (person, Move.commit)])
      12 | 13 => [(who, :review), (who, :commit)]
      14 | 15 => [(who, :commit)]
      16 => [(who, :read_entry(word))]
      17 => [(who, :read_draft(word, other))]
      18 => [(other, :withdraw(word))]
      else => [(who, if rng.below(2) == 0 { :resume } else { :abort })]
    }

    steps += moves.map(((person, move)) => Step { who: person, move })
  }

  steps
}
