test "blank lines and comments are skipped" {
  expect parse(each("", " \t", "# ana: begin", "  #").bytes) is none
}

test "a text is all that follows the first lone =" {
  expect parse(" Ana:  write mama qucha = sea # see @qucha = lake ")
    == :request(TransactionName("ana"), :write(Headword("mama qucha"), "sea # see @qucha = lake"))
  expect parse(" Ana:  write mama qucha= sea # see @qucha = lake ") fails Mistake.bad_headword
}

table Piece      | text: Str {
  word           | "wasi"
  accented       | "ñ"
  equals         | "="
  at             | "@"
  space          | " "
  tab            | "\t"
  no_break_space | "\u{a0}"
  wide_space     | "\u{3000}"
}

fn spelled(pieces: [Piece]) -> Text { pieces.map(piece => piece.text).join("") }

fn has_lone_equals(text: Str) -> Bool { unicode.words(text).has("=") }

// What a write should be, if `withdraw` takes this for a headword and there's a text.
fn write_of(word: Str, text: Str) -> Command? {
  some(:request(name, :withdraw(named))) =
    (parse("ana: withdraw {word}") catch _ { none }) else return none
  kept = unicode.trim(text).replace("\t", " ")
  if kept.is_empty() { none } else { :request(name, :write(named, kept)) }
}

test "a write drafts the whole headword before its lone =, or is a bad line" (
  before: List<Piece>,
  after: List<Piece>,
) {
  space = each(Piece.space, Piece.tab, Piece.no_break_space, Piece.wide_space).text
  (word, text) = (spelled(before), spelled(after))
  if has_lone_equals(word) { return }  // That one ends a shorter headword.
  expect (parse("ana: write {word}{space}={space}{text}") catch _ { none }) == write_of(word, text)
}

test "a write with no lone = is split at its first" (before: List<Piece>, after: List<Piece>) {
  (word, text) = (spelled(before.filter(piece => piece is not :equals)), spelled(after))
  if has_lone_equals("{word}={text}") { return }
  expect (parse("ana: write {word}={text}") catch _ { none }) == write_of(word, text)
}

test "an editor may be named like a command" {
  expect parse("show: begin") == :request(TransactionName("show"), :begin)
}

test "each mistake is named" {
  expect parse([0xff]) fails Mistake.not_utf8
  expect parse("ana: write a = \u{1b}[2J") fails Mistake.control_character
  expect parse("ana begin") fails Mistake.unknown_command
  expect parse(each("ana:", "ana: start").bytes) fails Mistake.unknown_request
  expect parse(": begin") fails Mistake.bad_editor
  expect parse(each("show", "ana: write = house").bytes) fails Mistake.bad_headword
  expect parse(each("ana: write wasi", "ana: write wasi = ").bytes) fails Mistake.no_text
  expect parse("ana: share wasi bruno") fails Mistake.no_colleague
  expect parse(each("ana: unshare wasi", "ana: unshare").bytes) fails Mistake.no_invitation
  expect parse("ana: unshare wasi @{each("", "a @", "a b", "a/b")}") fails Mistake.bad_editor
  expect parse(each("ana: share wasi @", "ana: read wasi @a @b").bytes) fails Mistake.bad_editor
  expect parse(each("ana: share wasi @a/b", "ana: read wasi @a/b").bytes) fails Mistake.bad_editor
  expect parse(each("ana/: begin", "ana/b/c: begin", "/b: begin").bytes) fails Mistake.bad_label
  expect parse("ana: move wasi ana/b") fails Mistake.no_destination
  expect parse(each("ana: move wasi @", "ana: move wasi @a @b").bytes) fails Mistake.bad_editor
  expect parse("ana: move wasi @{each("a/", "a/b/c", "a/b @a/c", "a /b")}") fails Mistake.bad_label
  expect parse("ana: commit wasi") fails Mistake.extra_words
}

test "no line makes the parser panic" (start: Bool, rest: Text) {
  _ = parse(concat([if start { "ana: write " } else { "" }, rest])) catch _ { none }
}
