// Moving a draft to another of its editor's transactions.
import server/scenarios
import /src/testing/dialogues { check_dialogue, with_store }

test "a moved draft takes its readers with it, and delays nobody else" with scenarios {
  with_store(:empty, () => {
    check_dialogue("""
      > bruno: begin
      bruno: began
      > bruno: write unu = water (Cusco)
      bruno: drafted unu r1
      > bruno: write inti = sun; Ancash form to be checked
      bruno: drafted inti r2
      > bruno: share unu @ana
      bruno: shared unu with ana
      > bruno: share inti @dora
      bruno: shared inti with dora
      > ana: begin
      ana: notice: you're invited to read unu @bruno
      ana: began
      > ana: read unu @bruno
      ana: unu @bruno r1 = water (Cusco)
      > ana: write yaku = water; see unu
      ana: drafted yaku r3
      > ana: commit
      ana: waiting for bruno
      > dora: begin
      dora: notice: you're invited to read inti @bruno
      dora: began
      > dora: read inti @bruno
      dora: inti @bruno r2 = sun; Ancash form to be checked
      > dora: write p'unchaw = day; see inti
      dora: drafted p'unchaw r4
      > dora: commit
      dora: waiting for bruno
      > bruno: move inti @Bruno/Later
      bruno: moved inti to bruno/later
      > dora: status
      dora: waiting for bruno/later
      dora: draft p'unchaw r4 = day; see inti
      dora: read inti @bruno r2
      > bruno: commit
      bruno: committed
      bruno: that let ana commit
      > bruno: status
      bruno: no open transaction
      bruno: also open: bruno/later
      > groups
      group of bruno/later; bruno/later still editing
      group of dora; after bruno/later
      > entries
      unu r1 by bruno = water (Cusco)
      yaku r3 by ana = water; see unu
      """)

    check_dialogue("""
      > bruno/later: status
      bruno/later: editing
      bruno/later: draft inti r2 @dora = sun; Ancash form to be checked
      > bruno/later: write inti = sun; in Ancash, also rupay
      bruno/later: drafted inti r5
      > dora: review
      dora: notice: inti @bruno has changed, so review it
      dora: inti @bruno r5 = sun; in Ancash, also rupay
      > dora: commit
      dora: waiting for bruno/later
      > bruno/later: commit
      bruno/later: committed
      bruno/later: that let dora commit
      > show inti
      inti r5 by bruno = sun; in Ancash, also rupay
      > history
      commit 1: bruno wrote unu r1; read nothing
      commit 2: ana wrote yaku r3; read unu r1
      commit 3: bruno/later wrote inti r5; read nothing
      commit 4: dora wrote p'unchaw r4; read inti r5
      """)
  })
}

test "a moved draft takes its transaction's readings with it" with scenarios {
  with_store(:empty, () => check_dialogue("""
    > carla: begin
    carla: began
    > carla: write wasi = house
    carla: drafted wasi r1
    > carla: commit
    carla: committed
    > bruno: begin
    bruno: began
    > bruno: write unu = water
    bruno: drafted unu r2
    > bruno: share unu @ana
    bruno: shared unu with ana
    > ana: begin
    ana: notice: you're invited to read unu @bruno
    ana: began
    > ana: read unu @bruno
    ana: unu @bruno r2 = water
    > ana: read wasi
    ana: wasi r1 by carla = house
    > ana: write yaku = water; see unu
    ana: drafted yaku r3
    > ana: move yaku @ana/q´ipa
    ana: moved yaku to ana/q'ipa
    > ana: status
    ana: editing
    ana: read unu @bruno r2
    ana: read wasi r1
    ana: also open: ana/q'ipa
    > ana: abort
    ana: aborted
    > ana/q'ipa: commit
    ana/q'ipa: waiting for bruno
    > bruno: write unu = water (Cusco)
    bruno: drafted unu r4
    > bruno: write para = rain
    bruno: drafted para r5
    > bruno: share para @ana
    bruno: shared para with ana
    > ana/new: begin
    ana/q'ipa: notice: unu @bruno has changed, so review it
    ana: notice: you're invited to read para @bruno
    ana/new: began
    > ana/new: write wasi = house, home
    ana/new: drafted wasi r6
    > ana/new: review
    ana/new: wasi r1 by carla = house
    > ana/new: commit
    ana/new: committed
    > ana/q'ipa: commit
    ana/q'ipa: notice: wasi has a new finished entry, so review it
    ana/q'ipa: refused: you have to review unu @bruno and wasi
    > ana/q'ipa: review
    ana/q'ipa: unu @bruno r4 = water (Cusco)
    ana/q'ipa: wasi r6 by ana = house, home
    > ana/q'ipa: commit
    ana/q'ipa: waiting for bruno
    > bruno: commit
    bruno: committed
    bruno: that let ana/q'ipa commit
    > ana: status
    ana/q'ipa: notice: committed
    ana: no open transaction
    """))
}

test "an editor's transactions can form a circle, and a move drops a reading of its draft"
    with scenarios {
  with_store(:empty, () => check_dialogue("""
    > ana: begin
    ana: began
    > ana: write yaku = water; see unu
    ana: drafted yaku r1
    > ana/b: begin
    ana/b: began
    > ana/b: write unu = water; see yaku
    ana/b: drafted unu r2
    > ana: read yaku @ana
    ana: refused: that's your own draft
    > ana/b: share unu @ana
    ana/b: refused: that's your own draft
    > ana: read unu @ana
    ana: unu @ana r2 = water; see yaku
    > ana/b: read yaku @ana
    ana/b: yaku @ana r1 = water; see unu
    > groups
    group of ana and ana/b; ana and ana/b still editing
    > ana/b: commit
    ana/b: waiting for ana
    > ana: commit
    ana: committed together with ana/b
    > ana: begin
    ana/b: notice: committed together with ana
    ana: began
    > ana: write inti = sun
    ana: drafted inti r3
    > ana/b: begin
    ana/b: began
    > ana/b: write killa = moon
    ana/b: drafted killa r4
    > ana/b: read inti @ana
    ana/b: inti @ana r3 = sun
    > ana: read killa @ana
    ana: killa @ana r4 = moon
    > ana: move inti @ana/b
    ana: moved inti to ana/b
    > ana/b: status
    ana/b: editing
    ana/b: draft inti r3 = sun
    ana/b: draft killa r4 = moon
    ana/b: also open: ana
    > ana: commit
    ana: waiting for ana/b
    > ana/b: abort
    ana/b: aborted
    > ana/b: status
    ana: notice: killa @ana was withdrawn, so review your work
    ana/b: no open transaction
    ana/b: also open: ana
    """))
}

test "a draft that's moved into its reader and out again isn't waited for" with scenarios {
  with_store(:empty, () => check_dialogue("""
    > ana: begin
    ana: began
    > ana: write yaku = water
    ana: drafted yaku r1
    > ana: write unu = water (Cusco)
    ana: drafted unu r2
    > ana/b: begin
    ana/b: began
    > ana/b: read yaku @ana
    ana/b: yaku @ana r1 = water
    > ana: move yaku @ana/b
    ana: moved yaku to ana/b
    > ana/b: move yaku @ana
    ana/b: moved yaku to ana
    > ana: write yaku = water; liquid
    ana: drafted yaku r3
    > ana/b: commit
    ana/b: committed
    """))
}

test "a refused move gives the first reason, and changes nothing" with scenarios {
  with_store(:empty, () => check_dialogue("""
    > ana: move yaku @ana/b
    ana: refused: you have no open transaction, so begin one
    > ana: begin
    ana: began
    > ana: move yaku @bruno
    ana: refused: you have no draft of yaku
    > ana: write yaku = water
    ana: drafted yaku r1
    > ana: move yaku @ana
    ana: refused: ana isn't another transaction of yours
    > ana: move yaku @bruno/b
    ana: refused: bruno/b isn't another transaction of yours
    > ana/b: begin
    ana/b: began
    > ana/b: write yaku = rain
    ana/b: refused: your draft of yaku is in ana
    > ana/b: share yaku @bruno
    ana/b: refused: your draft of yaku is in ana
    > ana/b: withdraw yaku
    ana/b: refused: your draft of yaku is in ana
    > ana/b: move yaku @ana/c
    ana/b: refused: your draft of yaku is in ana
    > ana/b: write unu = water (Cusco)
    ana/b: drafted unu r2
    > ana/b: read yaku @ana
    ana/b: yaku @ana r1 = water
    > ana/b: commit
    ana/b: refused: a move or withdrawal was refused, so check your drafts and ask again
    > ana/b: commit
    ana/b: waiting for ana
    > ana/b: move unu @ana
    ana/b: refused: you're waiting to commit, so resume first
    > ana: move yaku @ana/b
    ana: refused: ana/b has to resume first
    > ana: write yaku = water; liquid
    ana: drafted yaku r3
    > ana: move yaku @ana/b
    ana/b: notice: yaku @ana has changed, so review it
    ana: refused: ana/b has to review first
    > ana/b: move unu @ana/c
    ana/b: refused: you have to review yaku @ana
    > ana/b: review
    ana/b: yaku @ana r3 = water; liquid
    > ana/b: move unu @ana
    ana/b: moved unu to ana
    > ana: status
    ana: editing
    ana: draft unu r2 = water (Cusco)
    ana: draft yaku r3 = water; liquid
    ana: also open: ana/b
    """))
}
