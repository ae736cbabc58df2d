import random
import ./engine { Change }
import ./testing/runs { Run }
import ./testing/sessions { busy_steps, with_unsharing }
import ./testing/steps { Person, Word }

const apostrophes = "'’ʼ‘´`ꞌ"
const invisibles = "\u{ad}\u{200b}\u{200c}\u{200d}\u{2060}\u{feff}"

fn one_of(chars: Str, edit rng: random.Rng) -> Char {
  rng.choice(chars.char_list()) else panic("there are some")
}

// The spelling as some keyboard might give it. Each of the `extras` may come anywhere.
fn retyped(spelling: Str, extras: Str, edit rng: random.Rng) -> Text {
  var typed = ""
  for c in " {spelling.replace("ñ", "n\u{303}")} ".chars {
    typed.push_char(if c == '\'' { one_of(apostrophes, edit rng) } else { c })
    while not extras.is_empty() and rng.below(4) == 0 { typed.push_char(one_of(extras, edit rng)) }
  }

  typed.trim()
}

test "a session is the same, whichever keyboard each name and headword comes from" (seed: u32) {
  var plain = Run {}, mixed = Run {}, rng = random.new(seed)
  listings = Word.all.map(word => "show {word.name}") + ["entries", "groups", "history"]
  steps = with_unsharing(seed, busy_steps(seed, 30))
  for line in steps.map(step => step.line("t´\u{ad}xt")) + listings {
    var spelled = copy line, typed = copy line
    for who in Person.all {
      spelled = spelled.replace(who.name, "t'{who.name}'")
      typed = typed.replace(who.name, retyped("T'{who.name}'", "", edit rng))
    }

    for word in Word.all {
      spelled = spelled.replace(word.name, "p'{word.name} ñ'")
      typed = typed.replace(word.name, retyped("p'{word.name} ñ'", invisibles, edit rng))
    }

    plain.restart()
    mixed.restart()
    expect mixed.play_saving_receipts(typed).output == plain.play_saving_receipts(spelled).output
  }
}

test "no other character is taken for an apostrophe, or ignored" {
  var run = Run {}, merged = List<Char>(), ignored = List<Char>()
  for code in 0..0x20000 {
    c = Char.of(u32(code)) else continue
    if c is '=' | '@' or c.is_unsafe_to_print() { continue }
    reply = run.play_saving_receipts("show t{c}anta").output
    if reply.starts_with("t'anta ") { merged.push(c) }
    if reply.starts_with("tanta ") { ignored.push(c) }
  }

  // Unicode's normal form turns these two Greek accents into ` and ´.
  expect merged == "{apostrophes}\u{1fef}\u{1ffd}".char_list().sorted()
  expect ignored == invisibles.char_list()
}

// A store in which Zoe has drafted these headwords, or finished them, and has invited these editors
// to another draft. It's made as a replay makes it, so nothing is respelled.
fn store_with(words: [Text], editors: [Text], is_finished: Bool) -> Run {
  zoe = TransactionName("zoe")
  var changes: List<Change> = [:act(zoe, :begin)]
  changes += words.map(word => Change.act(zoe, :write(Headword(word), "old")))
  if is_finished {
    changes += [:act(zoe, :ask_to_commit), :commit(Set.of([zoe])), :act(zoe, :begin)]
  }

  changes.push(:act(zoe, :write(Headword("zzz"), "old")))
  changes += editors.map(name => Change.act(zoe, :share(Headword("zzz"), Editor(name))))
  var run = Run {}
  for change in changes { run.workspace.apply(change) }
  run
}

test "twins that an earlier build saved stay as far apart as any other names" (
  seed: u32,
  is_finished: Bool,
) {
  // The twins sort as the plain headwords and names do, so that replies list them alike.
  plain: List<Text> = ["inti", "killa", "wasi", "yaku", "ana", "bruno", "carla", "dora"]
  twins: List<Text> = ["t'i", "t`i", "t´i", "t‘i", "qʼʼi", "qʼꞌi", "qꞌʼi", "qꞌꞌi"]
  var one = store_with(plain[..4], plain[4..], is_finished)
  var other = store_with(twins[..4], twins[4..], is_finished)
  listings = plain[..4].map(word => "show {word}") + ["groups", "history"]
  for line in busy_steps(seed, 30).map(step => step.line("text")) + listings {
    one.restart()
    other.restart()
    var typed = copy line, expected = copy one.play_saving_receipts(line).output
    for at, name in plain {
      typed = typed.replace(name, twins[at])
      expected = expected.replace(name, twins[at])
    }

    expect other.play_saving_receipts(typed).output == expected
  }
}

test "an old reading doesn't keep its spelling in use" {
  var run = Run {}
  run.workspace.apply(:act(TransactionName("ana"), :begin))
  run.workspace.apply(:act(TransactionName("ana"), :consult(:entry(Headword("t´anta")))))
  _ = run.play_saving_receipts("bruno: begin")
  expect run.play_saving_receipts("bruno: write t´anta = bread").output
    == "bruno: drafted t'anta r1\n"
  _ = run.play_saving_receipts("bruno: commit")
  expect run.play_saving_receipts("ana: commit").output == "ana: committed\n"
}
