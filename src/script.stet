// Parses the lines of a script.
import unicode
import ./names { Editor, Headword, TransactionName }

pub type Request =
  | begin
  | write(Headword, Text)
  | share(Headword, List<Editor>)
  | unshare(Headword, List<Editor>)
  | withdraw(Headword)
  | move(Headword, TransactionName)
  | read_entry(Headword)
  | read_draft(Headword, Editor)
  | review
  | commit
  | resume
  | abort
  | status

pub type Command = request(TransactionName, Request) | show(Headword) | entries | groups | history

pub table Mistake   | message: Str {
  not_utf8          | "the line isn't UTF-8"
  control_character | "the line has a control character"
  unknown_command   | "expected `EDITOR: REQUEST`, show, entries, groups or history"
  unknown_request   | "expected begin, write, share, unshare, withdraw, move, read, review, commit, resume, abort or status"
  bad_editor        | "expected an editor's name, made of letters, digits, `'`, `-`, `_` and `.`"
  bad_label         | "expected `EDITOR` or `EDITOR/LABEL`, each spelled like an editor's name"
  bad_headword      | "expected a headword, with no `=` or `@` in it"
  no_text           | "expected `write HEADWORD = TEXT`"
  no_colleague      | "expected `share HEADWORD @EDITOR`"
  no_invitation     | "expected `unshare HEADWORD @EDITOR`"
  no_destination    | "expected `move HEADWORD @TRANSACTION`"
  extra_words       | "expected nothing more on the line"
}

// Returns none for a blank line or a comment. The command's spellings have yet to be resolved.
pub fn parse(bytes: [u8]) -> Command? {
  typed = bytes.utf8() else fail Mistake.not_utf8
  line = typed.replace("\t", " ")
  (first, rest) = first_word(line)
  if first.is_empty() or first.starts_with("#") { return none }

  // What one editor writes is printed on another's terminal.
  if line.char_list().any(c => c.is_unsafe_to_print()) { fail Mistake.control_character }

  if first.strip_suffix(":") is some(name) {
    return :request(transaction(name), parse_request(rest))
  }

  match first {
    "show" => :show(headword(rest))
    "entries" => alone(Command.entries, rest)
    "groups" => alone(Command.groups, rest)
    "history" => alone(Command.history, rest)
    else => fail Mistake.unknown_command
  }
}

fn parse_request(request: Str) -> Request {
  (verb, rest) = first_word(request)
  match verb {
    "begin" => alone(Request.begin, rest)
    "write" => {
      (word, some(text)) = cut_at_equals(rest) else fail Mistake.no_text
      if unicode.trim(text).is_empty() { fail Mistake.no_text }
      :write(headword(word), unicode.trim(text))
    }
    "share" => {
      (word, some(colleagues)) = rest.cut('@') else fail Mistake.no_colleague
      :share(headword(word), colleagues.split('@').map(name => editor(name)))
    }
    "unshare" => {
      (word, some(colleagues)) = rest.cut('@') else fail Mistake.no_invitation
      :unshare(headword(word), colleagues.split('@').map(name => editor(name)))
    }
    "withdraw" => :withdraw(headword(rest))
    "move" => {
      (word, some(destination)) = rest.cut('@') else fail Mistake.no_destination
      :move(headword(word), transaction(destination))
    }
    "read" => match rest.cut('@') {
      (word, some(author)) => :read_draft(headword(word), editor(author))
      (word, none) => :read_entry(headword(word))
    }
    "review" => alone(Request.review, rest)
    "commit" => alone(Request.commit, rest)
    "resume" => alone(Request.resume, rest)
    "abort" => alone(Request.abort, rest)
    "status" => alone(Request.status, rest)
    else => fail Mistake.unknown_request
  }
}

// Prefers a = that's a word by itself, so that `wasi=mi = text` isn't taken for a write of wasi.
fn cut_at_equals(typed: Str) -> (Str, Str?) {
  whole = unicode.trim(typed)
  var rest = whole
  while not rest.is_empty() {
    (word, after) = first_word(rest)
    if word == "=" { return (whole[..whole.size - after.size - word.size], after) }
    rest = after
  }

  whole.cut('=')
}

fn first_word(text: Str) -> (Str, Str) {
  unicode.split_prefix_where(unicode.trim(text), c => not c.is_space())
}

fn alone<T>(take parsed: T, rest: Str) -> T {
  if not rest.is_empty() { fail Mistake.extra_words }
  parsed
}

fn editor(typed: Str) -> Editor { names.parse_editor(typed) else fail Mistake.bad_editor }

fn transaction(typed: Str) -> TransactionName {
  names.parse_transaction(typed) else {
    fail if typed.has('/') { Mistake.bad_label } else { Mistake.bad_editor }
  }
}

fn headword(typed: Str) -> Headword { names.parse_headword(typed) else fail Mistake.bad_headword }
