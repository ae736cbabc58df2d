// The names of editors and entries. Parsing spells one as earlier builds saved it, so it mustn't
// change. Merging then gives it one spelling, whichever keyboard it came from.
import unicode

pub type Editor = distinct Text
pub type Headword = distinct Text

// An editor's plain transaction has their own name. Any other adds a label, as in bruno/later.
pub type TransactionName = distinct Text

pub fn Editor.plain(self) -> TransactionName { TransactionName(Str(self)) }

pub fn TransactionName.editor(self) -> Editor { Editor(Str(self).cut('/').0) }

pub fn TransactionName.has_label(self) -> Bool { Str(self).has('/') }

// The same label, for another spelling of the editor's name. Earlier builds saved no labels, so one
// is always merged.
pub fn TransactionName.merged_for(self, editor: Editor) -> TransactionName {
  label = Str(self).cut('/').1 else return editor.plain()
  TransactionName("{editor}/{with_plain_apostrophes(label)}")
}

// A label is spelled like an editor's name.
pub fn parse_transaction(typed: Str) -> TransactionName? {
  (editor, some(label)) = unicode.trim(typed).cut('/') else return parse_editor(typed)?.plain()
  if editor != unicode.trim(editor) or label != unicode.trim(label) { return none }
  TransactionName("{try parse_editor(editor)}/{try parse_editor(label)}")
}

// An editor's name is one word, and its case doesn't matter.
pub fn parse_editor(typed: Str) -> Editor? {
  name = unicode.nfc(unicode.name_key(typed))
  if name.is_empty() or not name.char_list().all(is_name_char) { return none }
  Editor(name)
}

fn is_name_char(c: Char) -> Bool {
  unicode.is_letter(c) or c.is_digit() or c is '-' | '_' | '.' | '\'' or stands_for_apostrophe(c)
}

// A headword may be several words. Its case matters, as Inti isn't inti. Keyboards disagree about
// the apostrophe of an ejective, as in t'anta, and about whether ñ is one character or two.
pub fn parse_headword(typed: Str) -> Headword? {
  spelling = unicode.nfc(unicode.words(typed).join(" ")).replace("’", "'").replace("ʼ", "'")
  if spelling.is_empty() or spelling.has('=') or spelling.has('@') { return none }
  Headword(spelling)
}

pub fn merge_editor(name: Editor) -> Editor { Editor(with_plain_apostrophes(Text(name))) }

// Returns none if nothing is left.
pub fn merge_headword(word: Headword) -> Headword? {
  if not Text(word).chars.any(c => stands_for_apostrophe(c) or is_invisible(c)) { return word }
  var visible = ""
  for c in Text(word).chars {
    if not is_invisible(c) { visible.push_char(c) }
  }

  // What was left out may have stood between two spaces, or between a letter and its accent.
  parse_headword(with_plain_apostrophes(visible))
}

fn with_plain_apostrophes(text: Str) -> Text {
  var plain = ""
  for c in text.chars {
    plain.push_char(if stands_for_apostrophe(c) { '\'' } else { c })
  }

  plain
}

fn stands_for_apostrophe(c: Char) -> Bool {
  c is '\u{2019}' | '\u{2bc}' | '\u{2018}' | '\u{b4}' | '`' | '\u{a78c}'
}

fn is_invisible(c: Char) -> Bool {
  c is '\u{ad}' | '\u{200b}' | '\u{200c}' | '\u{200d}' | '\u{2060}' | '\u{feff}'
}

test "an editor's name is one word, in any case" {
  expect parse_editor(" Ñusta ") == Editor("ñusta")
  expect parse_editor(each("", "ana maria", "ana:", "@ana", "a\u{ad}na")) is none
}

test "a transaction's name has at most one label, which is spelled like an editor's name" {
  expect parse_transaction(" Ana ") == TransactionName("ana")
  expect parse_transaction(" Ana/N\u{303}awpa ") == TransactionName("ana/ñawpa")
  expect parse_transaction(each("", "/", "ana/", "/b", "ana/b/c", "ana /b", "ana/ b", "ana/b:"))
    is none
}

test "a headword has one spelling" {
  expect parse_headword(each("t'anta", "t’anta", " tʼanta ")) == Headword("t'anta")
  expect parse_headword("n\u{303}awi") == Headword("ñawi")
  expect parse_headword("Mama \t Qucha") == Headword("Mama Qucha")
  expect parse_headword(each("", " ", "a=b", "a@b")) is none
}
