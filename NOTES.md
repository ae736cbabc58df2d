# Notes

## Open questions about the spec
- **Is a dependency on a draft, or on its whole transaction?** A transaction commits whole, so
  whoever reads one of its drafts waits for all of it, and for whatever its author has read. That
  is taken as depending on those drafts indirectly.
- **What if two editors draft the same headword?** A lock would make one wait for a draft that they
  don't depend on, so there's none. The first to commit wins, and the other has to review that entry
  before replacing it. If both are in one circle, they're sent back until one withdraws.
- **Does a finished entry need reviewing too?** It was a draft once, so yes. If one that an editor
  has read is replaced before they commit, they're sent back to review.
- **Who may act as an editor?** The spec has no sign-in. Whoever can run the command on the store
  can use any name, so invitations keep colleagues apart, and not attackers.

## Rules that must always hold
1. I never commit on the strength of a draft that has changed or been withdrawn since I read it,
   until I've reviewed it. And I'm told when that happens.
2. I never commit before a draft that I've read. If we depend on each other in a circle, we all
   commit together or none of us does, and only when each of us has asked to.
3. I never wait for a draft that I don't depend on, directly or indirectly.
4. Nobody reads my draft unless I've invited them to it.
5. I never replace a finished entry that I haven't seen.
6. Whatever I've been told is done survives a kill: drafts, invitations, who read what, and finished
   entries.
