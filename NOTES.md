# Notes

## Open questions about the spec
- **Should an old reading keep its spelling in use?** Say that under an earlier build Ana read that
  `t´anta` has no entry, and nobody has drafted it. Writing `t´anta` now drafts `t'anta`, and Ana
  isn't sent back for it, since nothing that was saved is merged. It ends with her transaction.

## Rules that must always hold
1. I never commit on the strength of a draft that has changed or been withdrawn since I read it,
   until I've reviewed it. And I'm told when that happens.
2. I never commit before a draft that I've read. If we depend on each other in a circle, we all
   commit together or none of us does, and only when each of us has asked to.
3. I never wait for a draft that I don't depend on, directly or indirectly.
4. Nobody reads my draft unless I've invited them to it.
5. I never replace a finished entry that I haven't seen.
6. Whatever I've been told is done survives a kill: drafts, invitations, who read what, and finished
   entries. A later build opens my store with everything as it was, including commits that its own
   rules would have stopped.
7. If I've read an entry, I never commit together with a replacement for it that I haven't read.
8. I'm sent back only for a reason that I'm told.

## Other rules
- A reader depends on the author's whole transaction. They wait for all of it, and for whatever its
  author has read.
- Headwords have no locks. The first to commit wins, and the other has to review that entry before
  replacing it. If both are in one circle, they're sent back until one withdraws.
- If a finished entry that an editor has read is replaced before they commit, they're sent back to
  review it, unless they've already read the replacing draft at the revision that was committed.
- A circle that's otherwise ready doesn't commit if a member has read an entry, or read that there's
  none, and hasn't read another member's draft of that headword. The reader is sent back, to read it
  or to ask for it. The author is sent back only if some of those readers aren't invited, and is
  told just their names. Everyone else goes on waiting.
- Each of them is told once for each headword, in the order of `entries`. That isn't a refusal, and
  invites nobody. `review` doesn't show the draft, and asking again too soon does the same again. If
  the circle also has two drafts of one headword, only that is dealt with this time.
- `history` lists only the last revision that an editor saw of each draft and entry. It leaves out
  an entry whose replacing draft they had read and which was committed before them, and a draft that
  was withdrawn.
- There's no sign-in. Whoever can run the command on the store can use any name, so invitations keep
  colleagues apart, and not attackers.
- A read or a review counts only once its text has been printed. After a kill, an editor may be
  asked to repeat one, or get a notice twice. They're also asked to if the draft is committed while
  it's being printed.
- An editor relies on an entry from when `read` or `review` is about to print it, printed or not.
- A request whose reply never came, because of a kill or exit code 3 or 4, may have been saved.
- Notices come with the editor's next request, in whichever run. Repeats of one are told once.
- Someone who's sent back has to ask to commit again, even if the review changed nothing.
- Reading a changed draft again reviews it. One that's gone is only cleared by `review`.
- A draft that's changed and then changed back still has to be reviewed. Writing the text that it
  already has isn't a change.
- A draft that's withdrawn and written again is a new one, with no invitations and no readers.
- A reader can't drop a dependency, except by aborting. Nothing times out.
- While waiting to commit, an editor can share, reread, resume or abort, but can't write, withdraw
  or read anything new.
- If one commit frees two groups, either may go first. The other is sent back if that replaces an
  entry that it has read or drafted.
- Revisions are numbered across the whole store, in the order that they were written. So a finished
  entry can be replaced by one with a lower number.
- A finished entry can be replaced, but not deleted.
- `groups` and `history` are open to everyone, and show no draft's text.
- An invitation guards a draft's text, and not that there is one. Gaps in revision numbers show that
  others have written, and rivals in a circle are told who else has drafted their headword.
- An editor's name is letters, digits, apostrophes, `-`, `_` and `.`, and its case doesn't matter.
- A headword may have spaces, but no `=` or `@`. Its case matters, and ñ is the same whether it's
  typed as one character or two. So are U+1FEF and the backtick, and U+1FFD and `´`.
- Notices that are left under an earlier build's spelling of a name don't keep it in use. They're
  printed under that spelling the next time that it's typed, and the request is the merged name's.
- A text is one line. A tab counts as a space, and other control characters are refused.
- Damage that looks like a crash is taken for one, and no second file says how much was saved. So a
  bad record at the very end of the journal is dropped with a message. If there's any sign of a
  later write, the store is refused and left as it is.
- A run stops with exit code 3 if its journal is removed, or replaced by one that lacks a revision
  or a commit that it has seen. A new run accepts a backup, and starts afresh if there's no journal.
