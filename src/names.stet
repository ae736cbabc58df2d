// The names of editors and entries. Each has one spelling, however it was typed.
import unicode

pub type Editor = distinct Text
pub type Headword = distinct Text

// An editor's name is one word, and its case doesn't matter.
pub fn parse_editor(typed: Str) -> Editor? {
  name = unicode.nfc(unicode.name_key(typed))
  if name.is_empty() or not name.char_list().all(is_name_char) { return none }
  Editor(name)
}

fn is_name_char(c: Char) -> Bool { unicode.is_letter(c) or c.is_digit() or c is '-' | '_' | '.' }

// A headword may be several words. Its case matters, as Inti isn't inti. Keyboards disagree about
// the apostrophe of an ejective, as in t'anta, and about whether ñ is one character or two.
pub fn parse_headword(typed: Str) -> Headword? {
  spelling = unicode.nfc(unicode.words(typed).join(" ")).replace("’", "'").replace("ʼ", "'")
  if spelling.is_empty() or spelling.has('=') or spelling.has('@') { return none }
  Headword(spelling)
}

test "an editor's name is one word, in any case" {
  expect parse_editor(" Ñusta ") == Editor("ñusta")
  expect parse_editor(each("", "ana maria", "ana:", "@ana")) is none
}

test "a headword has one spelling" {
  expect parse_headword(each("t'anta", "t’anta", " tʼanta ")) == Headword("t'anta")
  expect parse_headword("n\u{303}awi") == Headword("ñawi")
  expect parse_headword("Mama \t Qucha") == Headword("Mama Qucha")
  expect parse_headword(each("", " ", "a=b", "a@b")) is none
}
