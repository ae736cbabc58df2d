// The steps of a random session: requests by a few editors, about a few headwords.

pub type Person = ana | bruno | carla | dora | eva | fidel | gabi | hugo
pub type Word = wasi | yaku | inti | killa | mayu | nina | sara | tuta
pub type Label = plain | later | spare

// A transaction's name.
pub data Name { editor: Person, label: Label = :plain }

pub fn Name.spelled(self) -> Text {
  if @label is :plain { "{@editor.name}" } else { "{@editor.name}/{@label.name}" }
}

pub type Request =
  | begin
  | write(Word)
  | share(Word, Person)
  | unshare(Word, Person, Person)  // who may be the same
  | withdraw(Word)
  | move(Word, Name)
  | read_entry(Word)
  | read_draft(Word, Person)
  | review
  | commit
  | resume
  | abort
  | status

pub data Step { who: Person, request: Request, label: Label = :plain }

pub fn Step.name(self) -> Name { Name { editor: @who, label: @label } }

// `text` is what to write, if the step is a write.
pub fn Step.line(self, text: Str) -> Text {
  request: Text = match @request {
    :begin => "begin"
    :write(word) => "write {word.name} = {text}"
    :share(word, colleague) => "share {word.name} @{colleague.name}"
    :unshare(word, one, other) => "unshare {word.name} @{one.name} @{other.name}"
    :withdraw(word) => "withdraw {word.name}"
    :move(word, to) => "move {word.name} @{to.spelled()}"
    :read_entry(word) => "read {word.name}"
    :read_draft(word, author) => "read {word.name} @{author.name}"
    :review => "review"
    :commit => "commit"
    :resume => "resume"
    :abort => "abort"
    :status => "status"
  }

  "{@name().spelled()}: {request}"
}

// The same step among the first four editors and headwords, where steps overlap more often.
pub fn Step.among_four(self) -> Step {
  request: Request = match @request {
    :write(word) => :write(word.folded())
    :share(word, colleague) => :share(word.folded(), colleague.folded())
    :unshare(word, one, other) => :unshare(word.folded(), one.folded(), other.folded())
    :withdraw(word) => :withdraw(word.folded())
    :move(word, to) => :move(word.folded(), Name { ..to, editor: to.editor.folded() })
    :read_entry(word) => :read_entry(word.folded())
    :read_draft(word, author) => :read_draft(word.folded(), author.folded())
    else => @request
  }

  Step { who: @who.folded(), request, label: @label }
}

pub fn Person.folded(self) -> Person { Person.all[Int(self) % 4] }
fn Word.folded(self) -> Word { Word.all[Int(self) % 4] }
