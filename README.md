# pirwa

A store for a Quechua dictionary whose editors consult each other's unfinished entries. It records
who read which revision, sends readers back to review when a draft changes or is withdrawn, and
commits editors who depend on each other together. *Pirwa* is Quechua for a storehouse.

Build it with `stet build`, which writes tmp/main. `tmp/main STORE [SCRIPT]` runs a script, or
standard input, against the folder STORE, and makes that folder if it's missing.

```sh
tmp/main tmp/dictionary <<'END'
ana: begin
ana: write yaku = water; in Cusco, unu
ana: share yaku @bruno
bruno: begin
bruno: write unu = water (Cusco); see yaku
bruno: share unu @ana
bruno: read yaku @ana
ana: read unu @bruno
bruno: commit
ana: write yaku = water; in Cusco and Puno, unu
ana: commit
bruno: review
bruno: commit
entries
END
```
```text
ana: began
ana: drafted yaku r1
ana: shared yaku with bruno
bruno: notice: you're invited to read yaku @ana
bruno: began
bruno: drafted unu r2
bruno: shared unu with ana
bruno: yaku @ana r1 = water; in Cusco, unu
ana: notice: you're invited to read unu @bruno
ana: unu @bruno r2 = water (Cusco); see yaku
bruno: waiting for ana
ana: drafted yaku r3
ana: waiting for bruno
bruno: notice: yaku @ana has changed, so review it
bruno: yaku @ana r3 = water; in Cusco and Puno, unu
bruno: committed together with ana
unu r2 by bruno = water (Cusco); see yaku
yaku r3 by ana = water; in Cusco and Puno, unu
```

A transaction belongs to its editor, and stays open from one run to the next. Any number of runs may
use a store at once.

An editor may have any number of transactions. `bruno/later` is one beside plain `bruno`, and takes
every request under that name. Each has its own drafts and readings, and reviews, waits and commits
by itself. Invitations and authorship are the editor's, so `@bruno` needs no label. If one draft has
to wait, `bruno: move inti @bruno/later` sets it aside with its readers, and the rest can commit.

A move copies all of its transaction's readings. It's refused if that would add to the readings in
its editor's open transactions, and leave over 1,000,000 in all. That many take about 170 MB, if
headwords are short. To make room, commit or abort some, or move drafts to a transaction that has
those readings already. Nothing else is refused for the limit, and a store that's over it still
opens.

`bruno: unshare inti @ana` quietly takes back an invitation, and Ana is shown no more of the draft.
If she has already read it, she still waits for it. If it then changes, she can't review it, and so
can't commit, until Bruno shares it again, withdraws it or commits it. If he's waiting for her, his
`commit` and `status` say so: `ana can't review your inti until you share it`.

## Scripts
Each line is one command. Blank lines, and lines that begin with `#`, are skipped.

| Line | What it does |
|-|-|
| `ana: begin` | Opens Ana's plain transaction |
| `ana/later: begin` | Opens another of hers. The label is spelled like an editor's name |
| `ana: write HEADWORD = TEXT` | Makes or changes her draft. She has at most one of a headword, in all her transactions |
| `ana: share HEADWORD @bruno @carla` | Invites colleagues to read that draft |
| `ana: unshare HEADWORD @bruno @carla` | Takes back those invitations to that draft |
| `ana: withdraw HEADWORD` | Drops the draft and its invitations |
| `ana: move HEADWORD @ana/later` | Moves the draft to another transaction of hers, and opens that if need be. It also gets this one's readings |
| `ana: read HEADWORD @bruno` | Shows Bruno's draft, on whose transaction this one then depends. `@ana` reads her own from another transaction |
| `ana: read HEADWORD` | Shows the finished entry, and records that she read it |
| `ana: review` | Shows all that she has to review, after which she may commit. It only names a draft that's no longer shared with her, which stays to be reviewed |
| `ana: commit` | Commits now, or as soon as those she depends on do. The script goes on meanwhile |
| `ana: resume` | Stops waiting to commit, so that she can edit again |
| `ana: abort` | Withdraws all this transaction's drafts, and ends it |
| `ana: status` | Lists its drafts, its readings and whom it's waiting for, and then her other open transactions |
| `show HEADWORD`, `entries` | Print finished entries, outside any transaction |
| `groups` | Lists the groups that must commit together, and who goes before them |
| `history` | Lists each commit, with the revisions that its transactions wrote, and the last that they saw of each thing they relied on |

A headword can't have a `=`. In a `write`, the first `=` that's a word by itself ends the headword,
so `write wasi=mi = it is a house` is a bad line. If there's no such word, the first `=` ends it. So
keep the spaces: `write wasi=mi=it is a house` still replaces the draft of wasi.

Once a transaction's `move` or `withdraw` is refused, its next `commit` in that run is refused too,
so that a script doesn't publish a draft that it meant to keep back. That happens just once: a
second `commit`, or one in another run, goes ahead. And a transaction that's already waiting goes on
waiting, with all its drafts, so it still commits when it's freed.

The exit code is 0 if all went well, and 1 if a request was refused, which doesn't stop the script.
It stops with 2 at a line that it can't understand or read, with 3 if the store is damaged or can't
be read or written, and with 4 if replies couldn't be printed.

## Spellings
In a headword, an editor's name or a label, these are all taken as `'`, and printed so: ’ (U+2019),
ʼ (U+02BC), ‘ (U+2018), ´ (U+00B4), the backtick (U+0060) and ꞌ (U+A78C).

In a headword, these invisible characters are ignored: U+00AD, U+200B, U+200C, U+200D, U+2060 and
U+FEFF. A headword that has nothing else is a bad line. Texts stay as they're typed.

Nothing that an earlier build saved is renamed or merged. While a store has an entry or a draft
under such a headword, or an open transaction or an invitation under such a name, typing it as
before still means that one. So where it has both `t'anta` and `t´anta`, each can still be shown,
read and replaced.

## Storage
STORE/journal holds a snapshot and then checksummed records of later changes. A reply is printed
only once what it reports is on the disk, and a group's commit is one record. Each run holds the
whole dictionary in memory: opening 500,000 entries takes about half a second. End every run before
you put a backup of the journal in its place.

The journal is rewritten as it grows, when a large store shrinks, and once its records have taken
over half a second to make or replay, or longer than the snapshot if that's more. So slow requests
don't leave a store slow to open. One that a kill or an earlier build left slow is slow once more,
and is then rewritten, even by a `show`. That needs room on the disk for a second copy.

An earlier build may refuse a store that a later one has used. It says that the journal is damaged,
and leaves it as it is. So upgrade everyone who shares a store together.

Damage that looks like a crash is taken for one. If the journal is cut short, spoiled in its last
record, or wiped from a record's header to the end of the file, the work in that part is dropped for
good, even if it was reported. There's no message if the cut falls between records.

## Costs
Other runs wait while a request is carried out. These times are from one ordinary machine.

| Request | What it goes through | For example |
|-|-|-|
| `review` | Its whole transaction | Review once at the end of a long script, and not after each write |
| `move` | Both its transactions | 6 ms with 40,000 drafts and readings, so 30 s for 5,000 moves |
| Changing or withdrawing a draft | Every open transaction | 1 ms with 100,000 open, so 100 s to change a draft in each |
| `abort` | Every open transaction, for each of its drafts | 2.5 s for 16,000 drafts with 20,000 open |
| `commit` | Every open transaction and all that the waiting ones have read. Then the same again for each group that commits, and every open transaction for each of its drafts | 4 ms to join 30,000 who wait, and 12 ms to commit with 100,000 open |

So the time for a `commit` that frees many waiting transactions grows with the square of their
number. It's under a second for 5,000, 40 s to a minute for 30,000, and over three minutes for
60,000.

Opening takes time and memory for all that the store holds, which has no limit. That includes the
readings in `history`, and notices that are yet to be told. Those of a circle of 4,000 take 700 MB.

## What's proved
The proofs are about the dictionary in memory. For all the rules below, these parts are only tested:
- Parsing, spellings and the disk, including which editor a name belongs to.
- That each request is carried out at all, and that its reply has the right text and names.
- That nobody is sent back without being told the reason, apart from the cases below.

Under Commits, Drafts and readings, and Waiting, what's said of an editor holds for each of their
transactions separately. A *reading* is the record that a transaction relies on a draft or an entry,
and of the revision that it saw. A *receipt* is the record that something was printed for an editor.
src/rules.stet and the top of src/groups.stet define the terms that the claims use.

Commits:
- An editor commits only if they've asked to, and if each draft on record as read by them is still
  there, is at the revision on record, and commits with them. Each finished entry that they've read
  or would replace is also at the revision on record, just before that commit.
- Nobody commits together with a replacement for an entry that they've read, or read to be missing,
  unless its final revision is on record as read by them. Commits that an earlier build saved are
  replayed without this test.
- A commit ends the transaction of everyone in its group, and makes each of their drafts the
  finished entry. No other entry changes, and nothing but a commit changes any.
- A single change that's refused changes nothing. A `share` is one change for each colleague, so
  it's only tested that a refused one invites none of them.

Drafts and readings:
- A draft's text changes only when its author writes it, and then it gets a revision above all those
  given so far. It stays in its transaction until its author withdraws it, moves it, aborts or
  commits.
- An editor has at most one draft of a headword, in all their transactions.
- While its transaction is open, a reading is only dropped or brought up to date by its own editor's
  receipt, or by the commit of the very revision that they saw, or by a move into that transaction.
  A receipt only drops a draft that's gone. That every `read` starts a reading is only tested.
- What `read` or `review` shows gets a receipt for that editor, at its present revision, and no
  request saves one by itself. It's only tested that receipts are saved only after the printing, and
  that nothing else gets one, such as a draft that `review` names but can't show.
- `review` shows all that there is to review, except a draft that's still there and is no longer
  shared with the reader.
- Apart from those receipts, `review` records only readings of the entries that it shows.
- When a draft is changed or withdrawn, each of its readers gets a notice, which only a receipt of
  their own removes, even if they're no longer invited. Delivering it is only tested.

Waiting:
- An editor is waiting only because they asked to commit, and never while they have something to
  review.
- In a new store, and after every request that follows, whoever is waiting depends, directly or
  indirectly, on someone who hasn't asked to commit. The list of whom they wait for is exactly those
  people.
- The drafts that one of those is found to need shared are exactly the waiting transaction's drafts
  that they rely on, haven't seen as they now are, and aren't invited to. Putting those into lines
  is only tested.
- Editors only commit together as a circle, in which each depends on every other, directly or
  indirectly. A circle that waits for nobody commits, unless it has two drafts of one headword, or
  would replace an entry that a member has read by a draft that they haven't.
- For two drafts of one headword, only their authors are sent back. For a replacement that hasn't
  been read, just those who must read it are sent back, and its author too if one of them isn't
  invited, each with a notice of why. It's only tested that two drafts are dealt with first, that
  those notices are in order, and that the author is given no other names.

Moves:
- A move succeeds just when the draft is in the transaction that asks, the destination is another of
  the same editor's, and neither is waiting or has anything to review. Which reason a refusal gives
  is only tested. So is the limit on readings, for which such a move may be refused beforehand.
- A `move` or `withdraw` that isn't carried out puts its transaction on hold. Only that
  transaction's `commit` lifts a hold, and that request is refused and changes nothing. It's only
  tested that the holds last for just their run, that nothing else makes one, and which reason is
  given.
- A moved draft is in the new transaction and not the old one, with the same text, revision and
  invitations. Nobody gets a notice or is sent back.
- The new transaction has its own readings and the old one's, except of drafts that are now its own.
  Nobody else's readings change, and the old one stays open.
- The draft's other readers then depend on the new transaction, and it depends on all the others
  that the old one did. The move makes neither depend directly on the other. One may still wait for
  the other through a colleague, as when the old one has read a draft by the moved draft's reader.

Invitations:
- A request acts only for its own transaction, apart from a move's destination, and only a draft's
  author can invite someone to it.
- While a draft is there, an invitation to it only goes when its author names that colleague in an
  `unshare` of it.
- An `unshare` succeeds just when the draft is in the transaction that asks, and all who are named
  are colleagues who are invited to it. Which reason a refusal gives is only tested.
- None of their transactions may then see the draft, and the notices of those invitations are gone.
  No other notice comes or goes, nobody is sent back, and no text, revision or reading changes.
- The line in which `read` or `review` shows a draft is only made for its author, or for an editor
  who is invited to it at that moment. A slow run may finish printing it after an `unshare`. That no
  other line gives the text away is only tested, even for `is no longer shared with you`.

## What's only tested
- Against a plain model, on random sessions of four and eight editors, and of three who move drafts
  among three transactions each, with and without `unshare`: every reply, notice and status, and
  `entries`, `groups` and `history`. That includes the notices about finished entries, that a review
  lets its editor commit unless a draft is withheld from it, that a request brings the notices of
  all its editor's transactions, and the groups that are listed, which a library finds. With a
  small limit on readings, it includes which moves are refused for that.
- From what was printed, with receipts that come late or never: that nobody commits on a draft, or
  replaces an entry, whose text they weren't shown, or commits together with an unseen replacement
  for an entry that they were shown. Also that what `review` shows is on record before it's printed,
  and that a draft isn't printed for a colleague once their invitation is taken back.
- Also from what was printed: that the commit after a refused move or withdrawal changes nothing,
  and that `waiting for` is followed by just the drafts that those editors' reviews would ask for.
- With simulated time, that slow turns leave under a second's work to be replayed. With real time,
  that a store opens in under two seconds after each slow kind of change under Costs.
  slow/opening.sh does that with more moves and waiting transactions. Memory is measured by hand.
- By running each session twice, with different private texts: that nothing an editor is told
  depends on the text of a draft that they weren't invited to.
- With simulated kills, power cuts, failing disks and simultaneous runs, and with real kills: that
  all that was reported survives, that no circle is left half committed, and that a draft is moved
  with its readings and readers or not at all. With the simulated ones only: that an `unshare` takes
  back all its invitations or none, and lasts once it's reported.
- On the stores in old_stores/, which earlier builds wrote: that their records replay to the same
  state, and that their work carries on as it did. old_stores/record.sh adds a later build's.
- On random sessions, retyped from any mix of keyboards: that the replies are the same, and that
  twin spellings which an earlier build saved stay apart. On each character below U+20000: that no
  other is merged in a headword.
- On random journals: that what a crash leaves of the last record is dropped, and that earlier
  damage is refused, apart from the kinds under Storage that look like a crash.
- With the journal compacted, removed or restored under an open run: that the run never sees a
  commit undone, or a revision number with two texts.
- On random lines: where a `write` is split.
- By examples: the rest of parsing, and the order of a reply's lines.

## What's checked at run time
The journal's checksums are checked as it's read. A snapshot is also refused if it has a draft whose
revision hasn't been given yet or that isn't where it's listed, a transaction that has read a draft
which it holds, or a waiting one with something to review.
A run that finds its journal replaced checks the new one against the revisions and commits it knew.
