# pirwa

A store for a Quechua dictionary whose editors consult each other's unfinished entries. It records
who read which revision, sends readers back to review when a draft changes or is withdrawn, and
commits editors who depend on each other together. *Pirwa* is Quechua for a storehouse.

Build it with `stet build`, which writes tmp/main. `tmp/main STORE [SCRIPT]` runs a script, or
standard input, against the folder STORE, and makes that folder if it's missing.

```sh
tmp/main tmp/dictionary <<'END'
ana: begin
ana: write yaku = water; in Cusco, unu
ana: share yaku @bruno
bruno: begin
bruno: write unu = water (Cusco); see yaku
bruno: share unu @ana
bruno: read yaku @ana
ana: read unu @bruno
bruno: commit
ana: write yaku = water; in Cusco and Puno, unu
ana: commit
bruno: review
bruno: commit
entries
END
```
```text
ana: began
ana: drafted yaku r1
ana: shared yaku with bruno
bruno: notice: you're invited to read yaku @ana
bruno: began
bruno: drafted unu r2
bruno: shared unu with ana
bruno: yaku @ana r1 = water; in Cusco, unu
ana: notice: you're invited to read unu @bruno
ana: unu @bruno r2 = water (Cusco); see yaku
bruno: waiting for ana
ana: drafted yaku r3
ana: waiting for bruno
bruno: notice: yaku @ana has changed, so review it
bruno: yaku @ana r3 = water; in Cusco and Puno, unu
bruno: committed together with ana
unu r2 by bruno = water (Cusco); see yaku
yaku r3 by ana = water; in Cusco and Puno, unu
```

A transaction belongs to its editor, and stays open from one run to the next. Any number of runs may
use a store at once.

## Scripts
Each line is one command. Blank lines, and lines that begin with `#`, are skipped.

| Line | What it does |
|-|-|
| `ana: begin` | Opens Ana's transaction. She can have one at a time |
| `ana: write HEADWORD = TEXT` | Makes or changes her draft |
| `ana: share HEADWORD @bruno @carla` | Invites colleagues to read that draft |
| `ana: withdraw HEADWORD` | Drops the draft and its invitations |
| `ana: read HEADWORD @bruno` | Shows Bruno's draft, on which she then depends |
| `ana: read HEADWORD` | Shows the finished entry, and records that she read it |
| `ana: review` | Shows all that she has to review, after which she may commit |
| `ana: commit` | Commits now, or as soon as those she depends on do. The script goes on meanwhile |
| `ana: resume` | Stops waiting to commit, so that she can edit again |
| `ana: abort` | Withdraws all her drafts, and ends her transaction |
| `ana: status` | Lists her drafts, her readings and whom she's waiting for |
| `show HEADWORD`, `entries` | Print finished entries, outside any transaction |
| `groups` | Lists the groups that must commit together, and who goes before them |
| `history` | Lists each commit, with the revisions that its editors wrote, and the last that they saw of each thing they relied on |

The exit code is 0 if all went well, and 1 if a request was refused, which doesn't stop the script.
It stops with 2 at a line that it can't understand or read, with 3 if the store is damaged or can't
be read or written, and with 4 if replies couldn't be printed.

## Storage
STORE/journal holds a snapshot and then checksummed records of later changes, and is rewritten as it
grows. A reply is printed only once what it reports is on the disk, and a group's commit is one
record. Each run holds the whole dictionary in memory: opening 500,000 entries takes about half a
second.

## What's proved
These are about the engine, in src/engine.stet.
- An editor commits only if they've asked to, and if each draft on record as read by them is still
  there, is at the revision on record, and commits with them. The same revision test covers each
  finished entry that they've read or would replace.
- A commit ends the transaction of everyone in its group, and makes each of their drafts the
  finished entry. No other entry changes, and nothing but a commit changes any.
- The engine accepts any group that meets those rules, unless it has two drafts of one headword.
- Writing a different text gives a draft a revision above all those given so far.
- Reading a draft is refused without an invitation, and each read that's allowed is put on record.
- A change that the engine refuses changes nothing.

## What's only tested
- Against a plain model, on random sessions: that the record of readings stays true to what each
  editor was shown, that readers are told and sent back, and that the groups are found, so that
  nobody waits needlessly.
- With simulated kills, power cuts, failing disks and simultaneous runs, and with real kills: that
  all that was reported survives, and that no circle is left half committed.
- By examples: parsing, the wording of replies, and that a damaged journal is refused.

The journal's checksums are checked at run time, as it's read.
