// Apostrophes and invisible characters, in new work and in what an earlier build saved.
import server/scenarios
import /src/testing/dialogues { Start, check_dialogue, play, with_store }
import /src/testing/old_stores { old_file }

test "each keyboard's apostrophe gives the same headword, and texts stay as typed" with scenarios {
  with_store(:empty, () => check_dialogue("""
    > ana: begin
    ana: began
    > ana: write t´anta = bread; also typed t´anta or t‘anta
    ana: drafted t'anta r1
    > ana: write ya\u{ad}ku\u{200b} = water
    ana: drafted yaku r2
    > ana: write \u{feff}p`un\u{200c}\u{200d}chaw \u{2060} = day
    ana: drafted p'unchaw r3
    > ana: withdraw pꞌunchaw
    ana: withdrew p'unchaw
    > ana: commit
    ana: committed
    > show t‘anta
    t'anta r1 by ana = bread; also typed t´anta or t‘anta
    > show tanta
    tanta has no finished entry
    > bruno: begin
    bruno: began
    > bruno: write t`anta = loaf
    bruno: drafted t'anta r4
    > bruno: commit
    bruno: refused: you have to review t'anta
    > entries
    t'anta r1 by ana = bread; also typed t´anta or t‘anta
    yaku r2 by ana = water
    """))
}

test "an editor's name may have apostrophes, from any keyboard" with scenarios {
  with_store(:empty, () => check_dialogue("""
    > Ch'aska: begin
    ch'aska: began
    > ch´aska: write ch’aska = morning star
    ch'aska: drafted ch'aska r1
    > CH’ASKA: share ch'aska @T‘ika @t`ika
    ch'aska: shared ch'aska with t'ika
    > tʼika: begin
    t'ika: notice: you're invited to read ch'aska @ch'aska
    t'ika: began
    > t'ika: read ch´aska @Chꞌaska
    t'ika: ch'aska @ch'aska r1 = morning star
    > t'ika: commit
    t'ika: waiting for ch'aska
    > ch'aska: commit
    ch'aska: committed
    ch'aska: that let t'ika commit
    """))
}

// ## What an earlier build saved

// What old_stores/spellings.script left, before spellings were merged.
fn old_spellings() -> Start { :saved(old_file(1, "spellings.journal")) }

test "an earlier build's twin entries can each be shown, read and replaced" with scenarios {
  with_store(old_spellings(), () => check_dialogue("""
    > show t’anta
    t'anta r1 by ana = bread
    > show t´anta
    t´anta r2 by ana = loaf
    > dora: begin
    dora: began
    > dora: read t´anta
    dora: t´anta r2 by ana = loaf
    > dora: write t´anta = a loaf
    dora: drafted t´anta r7
    > dora: read t'anta
    dora: t'anta r1 by ana = bread
    > dora: write t'anta = some bread
    dora: drafted t'anta r8
    > dora: read \u{ad}
    dora: \u{ad} r3 by ana = hidden
    > dora: write \u{ad} = still hidden
    dora: drafted \u{ad} r9
    > dora: commit
    dora: committed
    > entries
    t'anta r8 by dora = some bread
    t´anta r7 by dora = a loaf
    wasi r6 by bruno = house
    \u{ad} r9 by dora = still hidden
    """))
}

test "an earlier build's drafts and invitations are reached by typing as before" with scenarios {
  with_store(old_spellings(), () => check_dialogue("""
    > Chʼaska: status
    chʼaska: editing
    chʼaska: draft quyllur r5 = star
    > tꞌika: begin
    tꞌika: notice: you're invited to read ya\u{200b}ku @ana
    tꞌika: began
    > tꞌika: read ya\u{200b}ku @ana
    tꞌika: ya\u{200b}ku @ana r4 = water
    > chʼaska: share quyllur @tꞌika
    chʼaska: shared quyllur with tꞌika
    > tꞌika: read quyllur @chʼaska
    tꞌika: notice: you're invited to read quyllur @chʼaska
    tꞌika: quyllur @chʼaska r5 = star
    """))
}

test "an earlier build's invitation is taken back by typing as before" with scenarios {
  with_store(old_spellings(), () => check_dialogue("""
    > ana: unshare ya\u{200b}ku @t'ika
    ana: refused: ya\u{200b}ku isn't shared with t'ika
    > ana: unshare ya\u{200b}ku @tꞌika
    ana: stopped sharing ya\u{200b}ku with tꞌika
    > tꞌika: begin
    t'ika: began
    """))
}

test "an old spelling is merged once nothing is left under it, and not before" with scenarios {
  with_store(old_spellings(), () => check_dialogue("""
    > ch'aska: status
    ch'aska: no open transaction
    > t'ika: status
    t'ika: no open transaction
    > show t‘anta
    t'anta r1 by ana = bread
    > chʼaska: commit
    chʼaska: committed
    > chʼaska: begin
    ch'aska: began
    > tꞌika: status
    tꞌika: notice: you're invited to read ya\u{200b}ku @ana
    tꞌika: no open transaction
    > ana: withdraw ya\u{200b}ku
    ana: withdrew ya\u{200b}ku
    > ana: write ya\u{200b}ku = water
    ana: drafted yaku r7
    > tꞌika: begin
    t'ika: began
    > show quyllur
    quyllur r5 by chʼaska = star
    """))
}

test "an old name is kept by an invitation that outlasts its transaction" with scenarios {
  with_store(old_spellings(), () => check_dialogue("""
    > t´ika: status
    t'ika: no open transaction
    > ana: share ya\u{200b}ku @chʼaska
    ana: shared ya\u{200b}ku with chʼaska
    > chʼaska: abort
    chʼaska: notice: you're invited to read ya\u{200b}ku @ana
    chʼaska: aborted
    > chʼaska: begin
    chʼaska: began
    """))
}

test "an old name is kept by any of its transactions, and a label is always merged" with scenarios {
  with_store(old_spellings(), () => check_dialogue("""
    > chʼaska/qʼipa: begin
    chʼaska/q'ipa: began
    > chʼaska: abort
    chʼaska: aborted
    > chʼaska: status
    chʼaska: no open transaction
    chʼaska: also open: chʼaska/q'ipa
    > chʼaska/q'ipa: abort
    chʼaska/q'ipa: aborted
    > chʼaska/q'ipa: begin
    ch'aska/q'ipa: began
    """))
}

test "a notice that was left under an old name is still delivered, once" with scenarios {
  with_store(old_spellings(), () => {
    expect play("qʼuri: begin") == "qʼuri: notice: committed\nq'uri: began\n"
    expect play("qʼuri: status") == "q'uri: editing\n"
  })
}
