# pirwa

Pirwa is a store for a Quechua dictionary whose editors consult each other's unfinished entries. It
records who read which revision, sends readers back to review when a draft changes or is withdrawn,
and commits editors who depend on each other together. *Pirwa* is Quechua for a storehouse.

## Running it
Build it with `stet build`, which writes tmp/main. `tmp/main STORE [SCRIPT]` runs a script, or
standard input, against the folder STORE, and makes that folder if it's missing.

In this example, Ana and Bruno each write an entry and read the other's. Ana then changes hers, so
Bruno has to review it before they commit together. Run it on a new folder:

```sh
tmp/main tmp/dictionary <<'END'
ana: begin
ana: write yaku = water; in Cusco, unu
ana: share yaku @bruno
bruno: begin
bruno: write unu = water (Cusco); see yaku
bruno: share unu @ana
bruno: read yaku @ana
ana: read unu @bruno
bruno: commit
ana: write yaku = water; in Cusco and Puno, unu
ana: commit
bruno: review
bruno: commit
entries
END
```

It prints:

```text
ana: began
ana: drafted yaku r1
ana: shared yaku with bruno
bruno: notice: you're invited to read yaku @ana
bruno: began
bruno: drafted unu r2
bruno: shared unu with ana
bruno: yaku @ana r1 = water; in Cusco, unu
ana: notice: you're invited to read unu @bruno
ana: unu @bruno r2 = water (Cusco); see yaku
bruno: waiting for ana
ana: drafted yaku r3
ana: waiting for bruno
bruno: notice: yaku @ana has changed, so review it
bruno: yaku @ana r3 = water; in Cusco and Puno, unu
bruno: committed together with ana
unu r2 by bruno = water (Cusco); see yaku
yaku r3 by ana = water; in Cusco and Puno, unu
```

## How it works
An editor works in a *transaction*, which stays open from one run to the next. In it they write
*drafts*, which become the dictionary's *finished entries* when the transaction commits. Each new
text gets a *revision* number, such as r3. Any number of runs may use a store at once.

A draft is private until its author shares it, which gives a colleague an *invitation*. When a
transaction reads a draft or a finished entry, the store keeps a *reading*: the record that the
transaction relies on it, and of the revision that it saw. If that changes, the reader is *sent
back*. They get a notice, and have to review it and ask again before they can commit.

A transaction that has read a draft *depends on* the transaction that the draft is in, and waits for
that one to commit. Transactions that depend on each other form a *circle*, and commit together.

## Scripts
Each line is one command. Blank lines, and lines that begin with `#`, are skipped.

| Line | What it does |
|-|-|
| `ana: begin` | Opens Ana's plain transaction |
| `ana/later: begin` | Opens another of hers. The label is spelled like an editor's name |
| `ana: write HEADWORD = TEXT` | Makes or changes her draft. She has at most one of a headword, in all her transactions |
| `ana: share HEADWORD @bruno @carla` | Invites colleagues to read that draft |
| `ana: unshare HEADWORD @bruno @carla` | Takes back those invitations to that draft |
| `ana: withdraw HEADWORD` | Drops the draft and its invitations |
| `ana: move HEADWORD @ana/later` | Moves the draft to another transaction of hers, and opens that if need be. It also gets this one's readings |
| `ana: read HEADWORD @bruno` | Shows Bruno's draft, on whose transaction this one then depends. `@ana` reads her own from another transaction |
| `ana: read HEADWORD` | Shows the finished entry, and records that she read it |
| `ana: review` | Shows all that she has to review, after which she may commit. It only names a draft that's no longer shared with her, which stays to be reviewed |
| `ana: commit` | Commits now, or as soon as those she depends on do. The script goes on meanwhile |
| `ana: resume` | Stops waiting to commit, so that she can edit again |
| `ana: abort` | Withdraws all this transaction's drafts, and ends it |
| `ana: status` | Lists its drafts, its readings and whom it's waiting for, and then her other open transactions |
| `show HEADWORD`, `entries` | Print finished entries, outside any transaction |
| `groups` | Lists the groups that must commit together, and who goes before them |
| `history` | Lists each commit, with the revisions that its transactions wrote, and the last that they saw of each thing they relied on |

A headword can't have a `=`. In a `write`, the first `=` that's a word by itself ends the headword,
so `write wasi=mi = it is a house` is a bad line. If there's no such word, the first `=` ends it. So
keep the spaces: `write wasi=mi=it is a house` still replaces the draft of wasi.

A line ends with LF or CR LF. A bare CR doesn't end one, so a comment swallows what follows it. The
last line needs no ending, so a script that's cut short has its last part of a line carried out.

The exit code is 0 if all went well, and 1 if a request was refused, which doesn't stop the script.
It stops with 2 at a line that it can't understand or read, with 3 if the store is damaged or can't
be read or written, and with 4 if replies couldn't be printed. A request whose reply never came,
because of a kill or exit code 3 or 4, may have been saved.

### Setting a draft aside
An editor may have any number of transactions. `bruno/later` is one beside plain `bruno`, and takes
every request under that name. Each has its own drafts and readings, and reviews, waits and commits
by itself. Invitations and authorship are the editor's, so `@bruno` needs no label. If one draft has
to wait, `bruno: move inti @bruno/later` sets it aside with its readers, and the rest can commit.

Once a transaction's `move` or `withdraw` is refused, its next `commit` in that run is refused too,
so that a script doesn't publish a draft that it meant to keep back. That happens just once: a
second `commit`, or one in another run, goes ahead. And a transaction that's already waiting goes on
waiting, with all its drafts, so it still commits when it's freed.

### Taking an invitation back
`bruno: unshare inti @ana` quietly takes back an invitation, and Ana is shown no more of the draft.
If she has already read it, she still waits for it. If it then changes, she can't review it, and so
can't commit, until Bruno shares it again, withdraws it or commits it. If he's waiting for her, his
`commit` and `status` say so: `ana can't review your inti until you share it`.

### Spellings
In a headword, an editor's name or a label, these are all taken as `'`, and printed so: ’ (U+2019),
ʼ (U+02BC), ‘ (U+2018), ´ (U+00B4), the backtick (U+0060) and ꞌ (U+A78C).

In a headword, these invisible characters are ignored: U+00AD, U+200B, U+200C, U+200D, U+2060 and
U+FEFF. A headword that has nothing else is a bad line. Texts stay as they're typed.

Nothing that an earlier build saved is renamed or merged. While a store has an entry or a draft
under such a headword, or an open transaction or an invitation under such a name, typing it as
before still means that one. So where it has both `t'anta` and `t´anta`, each can still be shown,
read and replaced.

## Storage
STORE/journal holds a snapshot and then checksummed records of later changes. A reply is printed
only once what it reports is on the disk, and a group's commit is one record. Each run holds the
whole dictionary in memory: opening 500,000 entries takes about half a second. End every run before
you put a backup of the journal in its place.

Runs take turns at the store. One that waits long for another may say `waiting for the lock` on
standard error, and carries on by itself.

The journal is rewritten as it grows, when a large store shrinks, and once its records have taken
over half a second to make or replay, or longer than the snapshot if that's more. So slow requests
don't leave a store slow to open. One that a kill or an earlier build left slow is slow once more,
and is then rewritten, even by a `show`. That needs room on the disk for a second copy.

An earlier build may refuse a store that a later one has used. It says that the journal is damaged,
and leaves it as it is. So upgrade everyone who shares a store together.

Damage that looks like a crash is taken for one. If the journal is cut short, spoiled in its last
record, or wiped from a record's header to the end of the file, the work in that part is dropped for
good, even if it was reported. There's no message if the cut falls between records.

## Limits and costs
A move copies all of its transaction's readings. It's refused if that would add to the readings in
its editor's open transactions, and leave over 1,000,000 in all. That many take about 170 MB, if
headwords are short. To make room, commit or abort some, or move drafts to a transaction that has
those readings already. Nothing else is refused for the limit, and a store that's over it still
opens.

Other runs wait while a request is carried out. These times are from one ordinary machine.

| Request | What it goes through | For example |
|-|-|-|
| `review` | Its whole transaction | Review once at the end of a long script, and not after each write |
| `move` | Both its transactions | 6 ms with 40,000 drafts and readings, so 30 s for 5,000 moves |
| Changing or withdrawing a draft | Every open transaction | 1 ms with 100,000 open, so 100 s to change a draft in each |
| `abort` | Every open transaction, for each of its drafts | 2.5 s for 16,000 drafts with 20,000 open |
| `commit` | Every open transaction and all that the waiting ones have read. Then the same again for each group that commits, and every open transaction for each of its drafts | 4 ms to join 30,000 who wait, and 12 ms to commit with 100,000 open |

So the time for a `commit` that frees many waiting transactions grows with the square of their
number. It's under a second for 5,000, 40 s to a minute for 30,000, and over three minutes for
60,000.

Opening takes time and memory for all that the store holds, which has no limit. That includes the
readings in `history`, and notices that are yet to be told. Those of a circle of 4,000 take 700 MB.

## What's proved
SPEC.md makes three promises. They're proved of the dictionary in memory, in the forms below, for
each of an editor's transactions separately. "What's only tested" says where the proofs stop.

A *receipt* is the record that something was printed for an editor. src/rules.stet and the top of
src/groups.stet define the terms that the claims use.

**1. Nobody commits on the strength of a draft that was later changed or withdrawn without reviewing
it again.** A transaction commits only if it has asked to, and if each draft that it has a reading
of is still there, is at the revision on record, and commits with it. Each finished entry that it
has read or would replace is also at the revision on record, just before that commit.

While its transaction is open, a reading is only dropped or brought up to date by that transaction's
receipt, by the commit of the very revision that it saw, or by a move into it. A receipt only drops
a draft that's gone. When a draft is changed or withdrawn, each of its readers gets a notice, even
if they're no longer invited, and only a receipt of their own removes it.

**2. Editors who depend on each other in a circle commit together.** No member commits ahead of a
draft that it has a reading of, and transactions only commit together if each depends on every
other, directly or indirectly. A circle that waits for nobody commits, unless it has one of two
conflicts:
- It has two drafts of one headword. Then only their authors are sent back.
- It would replace an entry that a member has read, or read to be missing, by a draft whose final
  revision that member hasn't read. Then just those who must read it are sent back, and its author
  too if one of them isn't invited, each with a notice of why.

No new commit has either conflict. A commit ends each transaction in its group, and makes each of
their drafts the finished entry. No other entry changes, and nothing but a commit changes any.

**3. An editor never waits for a draft they don't depend on, directly or indirectly.** In a new
store, and after every request that follows, a waiting transaction depends, directly or indirectly,
on one that hasn't asked to commit. The list of whom it waits for is exactly those. It's waiting
only because it asked to commit, and never while it has something to review.

These smaller rules are proved too.

### Requests and drafts
- A request acts only for its own transaction, apart from a move's destination and the groups that a
  `commit` settles. A single change that's refused changes nothing.
- A draft's text changes only when its author writes it, and then it gets a revision above all those
  given so far. It stays in its transaction until its author withdraws it, moves it, aborts or
  commits.
- An editor has at most one draft of a headword, in all their transactions.

### Reading and reviewing
- What `read` or `review` shows gets a receipt for that transaction, at its present revision, and no
  request saves one by itself.
- `review` shows all that there is to review, except a draft that's still there and is no longer
  shared with the reader. Apart from receipts, it records only readings of entries that it shows.

### Moves
- Once the limit on readings has allowed it, a move succeeds just when the draft is in the
  transaction that asks, the destination is another of the same editor's, and neither is waiting or
  has anything to review.
- A moved draft is in the new transaction and not the old one, with the same text, revision and
  invitations. Nobody gets a notice or is sent back.
- The new transaction has its own readings and the old one's, except of drafts that are now its own.
  Nobody else's readings change, and the old one stays open.
- The draft's other readers then depend on the new transaction, and it depends on all the others
  that the old one did. The move makes neither depend directly on the other. One may still wait for
  the other through a colleague, as when the old one has read a draft by the moved draft's reader.
- A `move` or `withdraw` that isn't carried out blocks its transaction's commit. Only that
  transaction's `commit` lifts the block, and that request is refused and changes nothing.

### Invitations
- Only a draft's author can invite someone to it. While the draft is there, an invitation only goes
  when its author names that colleague in an `unshare` of it.
- The line in which `read` or `review` shows a draft is only made for its author, or for an editor
  who is invited to it at that moment. A slow run may finish printing it after an `unshare`.
- An `unshare` succeeds just when the draft is in the transaction that asks, and all who are named
  are colleagues who are invited to it. None of their transactions may then see the draft, and the
  notices of those invitations are gone. No other notice comes or goes, nobody is sent back, and no
  text, revision or reading changes.
- The drafts that someone who is waited for is found to need shared are exactly the waiting
  transaction's drafts that they rely on, haven't seen as they now are, and aren't invited to.

## What's only tested
The proofs leave out these parts of the program:
- **Storage.** It's only tested that work survives kills, and that earlier builds' stores open.
  Their commits are replayed without the check for unread replacements.
- **Input.** Parsing and spellings are only tested, including which editor a name belongs to.
- **Requests.** It's only tested that each request is carried out at all, that every `read` starts a
  reading, and that a refused `share`, which is one change for each colleague, invites none of them.
- **Replies.** Their text and names are only tested. That includes which reason a refusal gives, the
  lines about drafts to share again, and that no other line gives a private text away.
- **Receipts.** It's only tested that they're saved only after the printing, and that nothing else
  gets one, such as a draft that `review` names but can't show.
- **Notices.** Their delivery and their order are only tested. So is that nobody is sent back
  without being told the reason, apart from the cases above.
- **Conflicts.** It's only tested that two drafts of a headword are dealt with first, and that the
  author of an unread replacement is given no names but those of its uninvited readers.
- **Limits and blocks.** The limit on readings is only tested. So is that a block on a commit lasts
  for just its run, and that nothing else makes one.

### How it's tested
- Random sessions are compared with a plain model. They have four or eight editors, or three who
  move drafts among three transactions each, with and without `unshare`. Every reply, notice and
  status has to agree, and so do `entries`, `history` and `groups`, whose circles a library finds.
  With a small limit on readings, so do the moves that are refused for it.
- Other sessions are judged by what they print, with receipts that come late or never. Nobody may
  commit on a draft, or replace an entry, whose text they weren't shown, or commit together with an
  unseen replacement for an entry that they were shown. What's shown has to be on record before it's
  printed, and a draft mustn't be printed once its invitation is taken back.
- What's printed also has to show that the commit after a refused move or withdrawal changes
  nothing, and that `waiting for` is followed by just the drafts that those reviews would ask for.
- Sessions are run twice, with different private texts, to see that nothing an editor is told
  depends on the text of a draft that they weren't invited to.
- The program is run with simulated kills, power cuts, failing disks and simultaneous runs, and with
  real kills. All that was reported has to survive, no circle may be left half committed, and a
  draft is moved with its readings and readers or not at all. Only the simulations check that an
  `unshare` takes back all its invitations or none, and lasts once it's reported.
- Random journals are damaged. What a crash leaves of the last record has to be dropped, and earlier
  damage refused, apart from the kinds under Storage that look like a crash.
- The journal is compacted, removed or restored under an open run, which must never see a commit
  undone, or a revision number with two texts.
- The stores in old_stores/, which earlier builds wrote, have to replay to the same state, and their
  work has to carry on as it did.
- In simulated time, slow turns have to leave under a second's work to be replayed. In real time, a
  store has to open in under two seconds after each slow kind of change. Memory is measured by hand.
- Random sessions are retyped from any mix of keyboards and have to get the same replies, while twin
  spellings that an earlier build saved stay apart. Each character below U+20000 is tried in a
  headword, to see that no other is merged.
- Random lines check where a `write` is split. Examples check the rest of parsing, and the order of
  a reply's lines.

## What's checked at run time
The journal's checksums are checked as it's read. A snapshot is also refused if it has a draft whose
revision hasn't been given yet or that isn't where it's listed, a transaction that has read a draft
which it holds, or a waiting one with something to review.
A run that finds its journal replaced checks the new one against the revisions and commits it knew.

## Working on it
`stet test` runs the quick tests. A change has to pass `stet prove --thorough` and
`stet test --thorough --scripts`. NOTES.md has the rules that must always hold, and the finer ones.

| Where | What's there |
|-|-|
| src/main.stet, line_queue.stet, script.stet | The command, and reading and parsing its script |
| src/turn.stet, wording.stet, commit_blocks.stet | Carrying out commands, and their replies |
| src/groups.stet, settling.stet | Finding the circles that are free, and committing them |
| src/workspace.stet, spellings.stet, reading_limit.stet | The engine as a turn sees it |
| src/engine.stet, engine/, rules.stet | The dictionary in memory, each change to it, and their rules |
| src/store.stet, frames.stet | The journal |
| src/end_to_end/ | Tests of the whole command on a simulated machine, by subject |
| src/testing/ | The model, the random sessions and the tests' other helpers |
| test/, slow/ | Scripts that try the built program. Run slow/opening.sh by hand |
| old_stores/ | Earlier builds' stores. record.sh adds a later build's |
