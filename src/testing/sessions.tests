// Draws random sessions, of kinds that each reach some of the rules often.
import random
import ./steps { Label, Name, Person, Request, Step, Word }

pub type Session = busy | tangled | moving | replacing

// A session of this kind, whose number of steps is in proportion to `length`.
pub fn Session.steps(self, seed: u32, length: Int) -> List<Step> {
  match self {
    :busy => busy_steps(seed, 30 * length)
    :tangled => tangled_steps(seed, length)
    :moving => moving_steps(seed, 30 * length)
    :replacing => replacing_steps(seed, length)
  }
}

// Steps that are drawn evenly are mostly refused, so these lean toward forming circles. They use
// four editors.
pub fn busy_steps(seed: u32, rounds: Int) -> List<Step> {
  var rng = random.new(seed), steps = List<Step>()
  for _ in 0..rounds {
    (mine, theirs) = (rng.below(4), rng.below(4))
    (who, other) = (Person.all[mine], Person.all[theirs])
    word = Word.all[if rng.below(12) == 0 { rng.below(4) } else { theirs }]
    requests: List<(Person, Request)> = match rng.below(20) {
      0..=2 => [(other, :begin), (other, :write(word))]
      3..=5 => [(other, :share(word, who)), (who, :begin), (who, :read_draft(word, other))]
      6..=10 => [
        (other, :begin),
        (other, :write(word)),
        (other, :share(word, who)),
        (who, :begin),
        (who, :read_draft(word, other)),
      ]
      11 => Person.all.flat_map(person => [(person, Request.review), (person, Request.commit)])
      12 | 13 => [(who, :review), (who, :commit)]
      14 | 15 => [(who, :commit)]
      16 => [(who, :read_entry(word)), (other, :status)]
      17 => [(who, :read_draft(word, other))]
      18 => [(other, :withdraw(word))]
      else => [(who, if rng.below(2) == 0 { :resume } else { :abort })]
    }

    steps += requests.map(((person, request)) => Step { who: person, request })
  }

  steps
}

// All eight editors draft an entry, read a few of each other's, and ask to commit in any order.
// That makes long chains, and several circles that depend on each other.
pub fn tangled_steps(seed: u32, rounds: Int) -> List<Step> {
  var rng = random.new(seed), requests = List<(Person, Request)>()
  for _ in 0..rounds {
    words =
      Person.all.map(who => Word.all[if rng.below(10) == 0 { rng.below(8) } else { Int(who) }])
    for at, who in Person.all {
      requests += [(who, :abort), (who, :begin), (who, :write(words[at])), (who, :review)]
    }

    for _ in 0..4 + rng.below(12) {
      (who, at) = (Person.all[rng.below(8)], rng.below(8))
      requests += [
        (Person.all[at], :share(words[at], who)),
        (who, :read_draft(words[at], Person.all[at])),
      ]
      if rng.below(8) == 0 { requests.push((who, :read_entry(Word.all[rng.below(8)]))) }
    }

    var order = copy Person.all
    rng.shuffle(edit order)
    for who in order[..] + order {
      requests += [(who, :review), (who, :commit)]
      if rng.below(12) == 0 { requests += [(who, :resume), (who, :write(words[Int(who)]))] }
    }
  }

  requests.map(((who, request)) => Step { who, request })
}

// Four editors look up entries and redraft them. They share and read some of the drafts, and ask to
// commit after each. So circles often have a replacement that's read, unread or not even shared.
pub fn replacing_steps(seed: u32, rounds: Int) -> List<Step> {
  var rng = random.new(seed), requests = List<(Person, Request)>()
  people = Person.all[..4]
  for _ in 0..rounds {
    for at, who in people {
      requests += [(who, :abort), (who, :begin), (who, :write(Word.all[at]))]
      requests.push((who, :write(Word.all[at + 4])))
      for _ in 0..rng.below(4) { requests.push((who, :read_entry(Word.all[rng.below(8)]))) }
    }

    for turn in 0..20 {
      (who, at) = (people[rng.below(4)], rng.below(8))
      (author, word) = (people[at % 4], Word.all[at])
      requests.push((author, :share(word, who)))
      if rng.below(3) > 0 { requests.push((who, :read_draft(word, author))) }
      if turn > 10 {
        requests += people.flat_map(one => [(one, Request.review), (one, Request.commit)])
      }
    }
  }

  requests.map(((who, request)) => Step { who, request })
}

// Three editors have three transactions each, and move their drafts among them. A request about a
// draft is made from all three, since it could be in any.
pub fn moving_steps(seed: u32, rounds: Int) -> List<Step> {
  var rng = random.new(seed), requests = List<(Name, Request)>()
  names = Person.all[..3].flat_map(editor => Label.all.map(label => Name { editor, label }))
  for _ in 0..rounds {
    (who, other) = (names[rng.below(9)], names[rng.below(9)])
    word =
      Word.all[if rng.below(8) == 0 { rng.below(6) } else { 2 * Int(other.editor) + rng.below(2) }]
    theirs = names.filter(name => name.editor == other.editor)
    match rng.below(20) {
      0 | 1 => requests += [(other, :begin), (other, :write(word))]
      2..=8 => {
        requests += [(other, :begin), (other, :write(word))]
        requests += theirs.map(name => (name, Request.share(word, who.editor)))
        requests += [(who, :begin), (who, :read_draft(word, other.editor))]
        if rng.below(3) == 0 {
          reply = Word.all[2 * Int(who.editor) + rng.below(2)]
          requests += [(who, :write(reply)), (who, :share(reply, other.editor))]
          requests.push((other, :read_draft(reply, who.editor)))
        }
      }
      9..=13 => {
        from = theirs[rng.below(3)]
        if rng.below(2) == 0 { requests += [(from, :begin), (from, :write(word))] }
        if rng.below(3) > 0 { requests += theirs.map(name => (name, Request.review)) }
        to = if rng.below(10) == 0 { who } else { other }
        requests += theirs.map(name => (name, Request.move(word, to)))
      }
      14 => {
        requests += (names + names).flat_map(name => [
          (name, Request.review),
          (name, Request.commit),
        ])
        if rng.below(2) == 0 { requests += names.map(name => (name, Request.abort)) }
      }
      15 => requests += [(who, :review), (who, :commit)]
      16 | 17 => requests += [(who, :read_entry(word)), (other, :status)]
      18 => requests.push((other, :withdraw(word)))
      else => requests.push((who, if rng.below(2) == 0 { :resume } else { :abort }))
    }
  }

  requests.map(((name, request)) => Step { who: name.editor, request, label: name.label })
}

// The same session, in which authors now and then take back a recent invitation, whether or not
// it's been used. They may name someone else too, and may then change the draft.
pub fn with_unsharing(seed: u32, session: [Step]) -> List<Step> {
  var rng = random.new(seed), steps = List<Step>(), shares = List<(Step, Word, Person)>()
  for step in session {
    steps.push(step)
    if step.request is :share(word, colleague) { shares.push((step, word, colleague)) }
    if rng.below(10) > 0 { continue }
    (share, word, colleague) = rng.choice(shares.last_items(6)) else continue
    other = if rng.below(3) == 0 { Person.all[rng.below(4)] } else { colleague }
    steps.push(Step { ..share, request: :unshare(word, colleague, other) })
    if rng.below(3) == 0 { steps.push(Step { ..share, request: :write(word) }) }
  }

  steps
}
