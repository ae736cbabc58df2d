# Notes

## Open questions about the spec
- **Should `waiting for` also name drafts in my other transactions?** The ticket's rule says "my
  drafts", and its details say "each draft of this transaction", which is what's done (rule 17). So
  if Ana needs a draft in bruno/later, plain bruno is only told that it waits for her. `status` in
  bruno/later says more only while that waits for her too.

## Rules that must always hold
Those on reviewing, waiting and circles hold for each transaction, even between two of one editor's.

1. I never commit on the strength of a draft that has changed or been withdrawn since I read it,
   until I've reviewed it. And I'm told when that happens.
2. I never commit before a draft that I've read. If we depend on each other in a circle, we all
   commit together or none of us does, and only when each of us has asked to.
3. I never wait for a draft or a transaction that I don't depend on, directly or indirectly.
4. Nobody else reads my draft unless I've invited them to it.
5. I never replace a finished entry that I haven't seen.
6. Whatever I've been told is done survives a kill: drafts, invitations, who read what, and finished
   entries. A later build opens my store with everything as it was, including commits that its own
   rules would have stopped.
7. If I've read an entry, I never commit together with a replacement for it that I haven't read.
8. I'm sent back only for a reason that I'm told.
9. I have at most one draft of a headword, across all my transactions.
10. A draft that I move still waits for each colleague's draft that its transaction had read, I
    still review changes to those, and colleagues who read it never commit before it.
11. After a kill, a moved draft is in just one transaction, with its readings and readers.
12. Once I'm told that an invitation is taken back, that colleague is shown no more of the draft's
    text unless I share it again, even after a kill.
13. Only I can take back an invitation to my draft, and only the ones that I name go.
14. After my `move` or `withdraw` is refused, that transaction's next `commit` in that run changes
    nothing.
15. Slow requests don't leave the store slow to open. One that an earlier build or a kill left slow
    may be slow once more.
16. If my invitation is taken back, I keep my reading. I still depend on the draft, and am still
    told and sent back if it changes or is withdrawn.
17. When I'm told whom I wait for, I'm told which of my transaction's drafts they need shared.

## Other rules
- A reader depends on the whole transaction that the draft is in now. They wait for all of it, and
  for whatever it has read.
- Sharing and authorship belong to the editor, and drafts, readings and waiting to a transaction.
  Entries, `@bruno`, `ask bruno to share it` and `ana must read your inti` name editors, each once.
  Waiting, committing, rivals, `groups` and `history` name transactions, in the order of their text.
- An editor counts as invited to their own draft in another of their transactions. Sharing or
  unsharing with themselves, or reading `@` themselves in any other case, is refused as
  `that's your own draft`.
- Writing, sharing, unsharing, withdrawing or moving a draft from the wrong transaction is refused
  with where it is. That takes the place of `you have no draft`, so the refusals before that one
  come first.
- Taking back an invitation covers all the colleague's transactions, and tells and sends back
  nobody. The invitation's notice is dropped if it hasn't been printed. The draft keeps its text,
  revision and other invitations. Sharing it again is a new invitation, with a new notice.
- A refused `unshare` takes back nothing. It gives what `share` would be refused for, and then all
  those on the line who aren't invited.
- In place of the text of a draft that's no longer shared, `review` tells its reader to ask for it.
  That isn't a refusal, and doesn't count as reviewing it.
- Its author is only told straight after a `waiting for` line that lists such a reader, even one
  whose read was never printed. There's a line for each draft, in the order of `entries`, which
  names each editor once. Nobody gets a notice or is sent back. A replacement that has yet to be
  read isn't one to review, so it gets no line.
- `unshare` doesn't recall a reply that another run has already made, and is still printing.
- A move keeps the draft's text, revision, invitations and readers, and tells and sends back nobody.
  The new transaction gets all the old one's readings, and has none of drafts that are now its own.
  The old one keeps its readings and stays open. The move makes neither depend on the other.
- If a draft is moved into a transaction that had read it, and later out again, that transaction
  doesn't wait for it, and isn't sent back by a change to it, until it reads it again.
- A refused move changes nothing, and opens nothing. It gives the first of these: what `withdraw`
  would be refused for, that the destination isn't another of the editor's transactions, that
  there's something to review, that the destination is waiting, that it has something to review,
  and that the editor has too many readings.
- For that limit, each transaction has one reading of each draft or entry that it has read or been
  given by a move. That includes a missing entry, and a draft that's gone and isn't yet reviewed.
- Any number of refused moves and withdrawals, for any reasons, get one `commit` refused. Its other
  refusals come first, and don't count as that one. This goes by the transaction's name, so it
  holds even if the transaction wasn't open, or has ended and begun again since.
- Headwords have no locks. The first to commit wins, and the other has to review that entry before
  replacing it. If both are in one circle, they're sent back until one withdraws.
- If a finished entry that an editor has read is replaced before they commit, they're sent back to
  review it, unless they've already read the replacing draft at the revision that was committed.
- A circle that's otherwise ready doesn't commit if a member has read an entry, or read that there's
  none, and hasn't read another member's draft of that headword. The reader is sent back, to read it
  or to ask for it. The author is sent back only if some of those readers aren't invited, and is
  told just their names. Everyone else goes on waiting.
- Each of them is told once for each headword, in the order of `entries`. That isn't a refusal, and
  invites nobody. `review` doesn't show the draft, and asking again too soon does the same again. If
  the circle also has two drafts of one headword, only that is dealt with this time.
- `history` lists only the last revision that an editor saw of each draft and entry. It leaves out
  an entry whose replacing draft they had read and which was committed before them, and a draft that
  was withdrawn.
- There's no sign-in. Whoever can run the command on the store can use any name, so invitations keep
  colleagues apart, and not attackers.
- A read or a review counts only once its text has been printed. After a kill, an editor may be
  asked to repeat one, or get a notice twice. They're also asked to if the draft is committed while
  it's being printed. If their invitation has been taken back since, they have to ask for it first.
- An editor relies on an entry from when `read` or `review` is about to print it, printed or not.
- A request whose reply never came, because of a kill or exit code 3 or 4, may have been saved.
- Notices come with the editor's next request, in whichever run and from whichever transaction. They
  come oldest first, each under its own transaction's name, even if that has ended. Invitations go
  under the plain name. Repeats of one are told once to each transaction.
- A commit's reply has only its own transaction's notices. The others' wait for the next request.
- Someone who's sent back has to ask to commit again, even if the review changed nothing.
- Reading a changed draft again reviews it. One that's gone is only cleared by `review`.
- A draft that's changed and then changed back still has to be reviewed. Writing the text that it
  already has isn't a change.
- A draft that's withdrawn and written again is a new one, with no invitations and no readers.
- A reader can't drop a dependency, except by aborting, or by moving in the draft if it's their own.
  Nothing times out.
- While waiting to commit, an editor can share, unshare, reread, resume or abort, but can't write,
  withdraw, move or read anything new.
- If one commit frees two groups, either may go first. The other is sent back if that replaces an
  entry that it has read or drafted.
- Revisions are numbered across the whole store, in the order that they were written. So a finished
  entry can be replaced by one with a lower number.
- A finished entry can be replaced, but not deleted.
- `groups` and `history` are open to everyone, and show no draft's text.
- An invitation guards a draft's text, and not that there is one. Gaps in revision numbers show that
  others have written, and rivals in a circle are told who else has drafted their headword.
- An editor's name is letters, digits, apostrophes, `-`, `_` and `.`, and its case doesn't matter.
  A label is spelled the same way, and there's no space beside its `/`.
- A headword may have spaces, but no `=` or `@`. Its case matters, and ñ is the same whether it's
  typed as one character or two. So are U+1FEF and the backtick, and U+1FFD and `´`.
- An old reading doesn't keep its spelling in use. If under an earlier build Ana read that `t´anta`
  has no entry, and nobody has drafted it, writing `t´anta` drafts `t'anta` and doesn't send her
  back.
- Any open transaction keeps an earlier build's spelling of its editor's name in use. A label is
  always merged.
- Notices that are left under an earlier build's spelling of a name don't keep it in use. They're
  printed under that spelling the next time that it's typed, and the request is the merged name's.
- A text is one line. A tab counts as a space, and other control characters are refused.
- Damage that looks like a crash is taken for one, and no second file says how much was saved. So a
  bad record at the very end of the journal is dropped with a message. If there's any sign of a
  later write, the store is refused and left as it is.
- A run stops with exit code 3 if its journal is removed, or replaced by one that lacks a revision
  or a commit that it has seen. A new run accepts a backup, and starts afresh if there's no journal.
