// Who waits for whom, who commits together, and why a circle is sent back.
import server/scenarios
import /src/testing/dialogues { check_dialogue, three_drafts_and, with_store }

test "a circle commits together, once all have seen the final versions" with scenarios {
  script = "ana: read yaku @bruno\nbruno: read inti @carla\ncarla: read wasi @ana"
  with_store(three_drafts_and(script), () => check_dialogue("""
    > ana: commit
    ana: waiting for bruno and carla
    > bruno: commit
    bruno: waiting for carla
    > carla: write inti = sun, see wasi
    carla: drafted inti r4
    > carla: commit
    carla: waiting for bruno
    > groups
    group of ana, bruno and carla; bruno still editing
    > bruno: commit
    bruno: notice: inti @carla has changed, so review it
    bruno: refused: you have to review inti @carla
    > bruno: review
    bruno: inti @carla r4 = sun, see wasi
    > entries
    no finished entries
    > bruno: commit
    bruno: committed together with ana and carla
    > ana: status
    ana: notice: committed together with bruno and carla
    ana: no open transaction
    """))
}

test "an author doesn't wait for readers, who follow in order" with scenarios {
  script = "ana: read yaku @bruno\nbruno: read inti @carla"
  with_store(three_drafts_and(script), () => check_dialogue("""
    > ana: commit
    ana: waiting for bruno and carla
    > bruno: commit
    bruno: waiting for carla
    > groups
    group of carla; carla still editing
    group of bruno; after carla
    group of ana; after bruno
    > carla: commit
    carla: committed
    carla: that let bruno commit
    carla: that let ana commit
    > groups
    no open transactions
    """))
}

test "a withdrawal breaks a circle, and sends its reader back" with scenarios {
  script = "ana: read yaku @bruno\nbruno: read wasi @ana\nana: commit"
  with_store(three_drafts_and(script), () => check_dialogue("""
    > bruno: withdraw yaku
    bruno: withdrew yaku
    > ana: status
    ana: notice: yaku @bruno was withdrawn, so review your work
    ana: editing
    ana: draft wasi r1 @bruno @carla = house
    ana: to review yaku @bruno: read r2, now gone
    > ana: review
    ana: the yaku @bruno that you read is gone
    > ana: commit
    ana: committed
    """))
}

test "the history says who committed together, and which revisions they had read" with scenarios {
  script = """
    ana: read yaku @bruno
    ana: read killa
    bruno: read wasi @ana
    bruno: read inti @carla
    ana: commit
    bruno: commit
    """
  with_store(three_drafts_and(script), () => check_dialogue("""
    > history
    no commits
    > carla: commit
    carla: committed
    carla: that let ana and bruno commit
    > history
    commit 1: carla wrote inti r3; read nothing
    commit 2: ana wrote wasi r1; read yaku r2
    commit 2: bruno wrote yaku r2; read inti r3 and wasi r1
    """))
}

// ## Two drafts of one headword

test "two drafts of a headword in one circle send their authors back" with scenarios {
  script = "ana: read yaku @bruno\nbruno: read wasi @ana\nana: write yaku = unu"
  with_store(three_drafts_and(script), () => check_dialogue("""
    > bruno: commit
    bruno: waiting for ana
    > ana: commit
    ana: sent back, as yaku is also drafted by bruno in your group, which can keep one
    > ana: withdraw yaku
    ana: withdrew yaku
    > ana: commit
    ana: waiting for bruno
    > bruno: commit
    bruno: notice: sent back, as yaku is also drafted by ana in your group, which can keep one
    bruno: committed together with ana
    """))
}

test "a circle's rival drafts are dealt with before its unread ones" with scenarios {
  script = """
    ana: begin
    ana: read mayu
    ana: write qucha = lake
    ana: share qucha @bruno
    bruno: begin
    bruno: write qucha = pond
    bruno: write mayu = river
    bruno: write pukyu = spring
    bruno: share pukyu @ana
    bruno: read qucha @ana
    ana: read pukyu @bruno
    ana: commit
    """
  with_store(:after(script), () => check_dialogue("""
    > bruno: commit
    bruno: sent back, as qucha is also drafted by ana in your group, which can keep one
    > bruno: withdraw qucha
    bruno: withdrew qucha
    > bruno: commit
    bruno: waiting for ana
    > ana: commit
    ana: notice: sent back, as qucha is also drafted by bruno in your group, which can keep one
    ana: sent back, as mayu @bruno would replace what you read, so ask bruno to share it
    > bruno: status
    bruno: notice: sent back, as ana must read your mayu, so share or withdraw it
    bruno: editing
    bruno: draft mayu r3 = river
    bruno: draft pukyu r4 @ana = spring
    bruno: read qucha @ana r1
    """))
}

// ## Replacements that have to be read

const killa_is_finished = "dora: begin\ndora: write killa = moon\ndora: commit"

test "a reader who has seen the replacing draft isn't sent back to it" with scenarios {
  script = """
    {killa_is_finished}
    ana: read killa
    bruno: read killa
    bruno: write killa = moon, month
    bruno: share killa @ana
    ana: read killa @bruno
    ana: commit
    """
  with_store(three_drafts_and(script), () => check_dialogue("""
    > bruno: commit
    bruno: committed
    bruno: that let ana commit
    > history
    commit 1: dora wrote killa r4; read nothing
    commit 2: bruno wrote killa r5 and yaku r2; read killa r4
    commit 3: ana wrote wasi r1; read killa r5
    """))
}

test "a reader is sent back by a replacing draft that they never saw, in its circle or after it"
    with scenarios {
  script = """
    {killa_is_finished}
    ana: read killa
    carla: read killa
    bruno: read killa
    bruno: write killa = moon, month
    ana: read yaku @bruno
    carla: read yaku @bruno
    bruno: read wasi @ana
    ana: commit
    carla: commit
    """
  with_store(three_drafts_and(script), () => check_dialogue("""
    > bruno: commit
    bruno: sent back, as ana must read your killa, so share or withdraw it
    > bruno: share killa @ana
    bruno: shared killa with ana
    > ana: read killa @bruno
    ana: notice: sent back, as killa @bruno would replace what you read, so ask bruno to share it
    ana: notice: you're invited to read killa @bruno
    ana: killa @bruno r5 = moon, month
    > ana: commit
    ana: waiting for bruno
    > bruno: commit
    bruno: committed together with ana
    > carla: commit
    carla: notice: killa has a new finished entry, so review it
    carla: refused: you have to review killa
    > history
    commit 1: dora wrote killa r4; read nothing
    commit 2: ana wrote wasi r1; read killa r4, killa r5 and yaku r2
    commit 2: bruno wrote killa r5 and yaku r2; read killa r4 and wasi r1
    """))
}

// Ana relies on the finished unu, and Bruno has a draft of it that she isn't invited to. Each has
// read another draft of the other's.
const unu_is_redrafted = """
  carla: begin
  carla: write unu = water
  carla: commit
  ana: begin
  ana: read unu
  ana: write yaku = water; same as unu
  ana: share yaku @bruno
  bruno: begin
  bruno: read unu
  bruno: write unu = dew
  bruno: write para = rain; see yaku
  bruno: share para @ana
  bruno: read yaku @ana
  ana: read para @bruno
  """

test "a circle doesn't replace an entry until its reader has read the new draft" with scenarios {
  with_store(:after(unu_is_redrafted), () => {
    check_dialogue("""
      > ana: commit
      ana: waiting for bruno
      > bruno: commit
      bruno: sent back, as ana must read your unu, so share or withdraw it
      > entries
      unu r1 by carla = water
      > groups
      group of ana and bruno; ana and bruno still editing
      """)

    check_dialogue("""
      > ana: review
      ana: notice: sent back, as unu @bruno would replace what you read, so ask bruno to share it
      ana: nothing to review
      > ana: read unu @bruno
      ana: refused: bruno has no draft of unu that's shared with you
      > bruno: share unu @ana
      bruno: shared unu with ana
      > ana: read unu @bruno
      ana: notice: you're invited to read unu @bruno
      ana: unu @bruno r3 = dew
      > ana: write yaku = water
      ana: drafted yaku r5
      > ana: commit
      ana: waiting for bruno
      > bruno: review
      bruno: notice: yaku @ana has changed, so review it
      bruno: yaku @ana r5 = water
      > bruno: commit
      bruno: committed together with ana
      > entries
      para r4 by bruno = rain; see yaku
      unu r3 by bruno = dew
      yaku r5 by ana = water
      """)
  })
}

test "a reader who is invited to the new draft is sent back alone, each time" with scenarios {
  script = """
    ana: begin
    ana: read killa
    ana: write inti = sun
    ana: share inti @bruno
    bruno: begin
    bruno: write killa = moon
    bruno: write quyllur = star
    bruno: share killa @ana
    bruno: share quyllur @ana
    bruno: read inti @ana
    ana: read quyllur @bruno
    ana: commit
    """
  with_store(:after(script), () => check_dialogue("""
    > bruno: commit
    bruno: waiting for ana
    > ana: commit
    ana: notice: sent back, as killa @bruno would replace what you read, so read it
    ana: sent back, as killa @bruno would replace what you read, so read it
    > groups
    group of ana and bruno; ana still editing
    > ana: read killa @bruno
    ana: killa @bruno r2 = moon
    > ana: commit
    ana: committed together with bruno
    > show killa
    killa r2 by bruno = moon
    """))
}

test "unread drafts are told once for each headword, in order, and the rest go on waiting"
    with scenarios {
  script = """
    bruno: begin
    bruno: write wasi = house
    bruno: write punku = door
    bruno: write pirqa = wall
    bruno: share pirqa @ana
    ana: begin
    ana: read wasi
    ana: read punku
    ana: read pirqa @bruno
    ana: write rumi = stone
    ana: share rumi @carla
    carla: begin
    carla: read wasi
    carla: read rumi @ana
    carla: write allpa = earth
    carla: share allpa @dora
    dora: begin
    dora: read allpa @carla
    dora: write t'uru = mud
    dora: share t'uru @bruno
    bruno: read t'uru @dora
    ana: commit
    bruno: commit
    carla: commit
    """
  with_store(:after(script), () => check_dialogue("""
    > dora: commit
    dora: waiting for ana, bruno and carla
    > bruno: withdraw wasi
    bruno: notice: sent back, as ana must read your punku, so share or withdraw it
    bruno: notice: sent back, as ana and carla must read your wasi, so share or withdraw it
    bruno: withdrew wasi
    > bruno: withdraw punku
    bruno: withdrew punku
    > bruno: commit
    bruno: waiting for ana and carla
    > ana: commit
    ana: notice: sent back, as punku @bruno would replace what you read, so ask bruno to share it
    ana: notice: sent back, as wasi @bruno would replace what you read, so ask bruno to share it
    ana: waiting for carla
    > carla: commit
    carla: notice: sent back, as wasi @bruno would replace what you read, so ask bruno to share it
    carla: committed together with ana, bruno and dora
    """))
}

test "someone who is both a reader and an author is told in the order of entries" with scenarios {
  script = """
    ana: read sara
    ana: read allpa
    ana: write mayu = river
    bruno: read mayu
    bruno: write sara = maize
    bruno: write allpa = earth
    bruno: share sara @ana
    ana: read yaku @bruno
    bruno: read wasi @ana
    ana: commit
    """
  with_store(three_drafts_and(script), () => check_dialogue("""
    > bruno: commit
    bruno: sent back, as ana must read your allpa, so share or withdraw it
    bruno: sent back, as mayu @ana would replace what you read, so ask ana to share it
    > ana: review
    ana: notice: sent back, as allpa @bruno would replace what you read, so ask bruno to share it
    ana: notice: sent back, as bruno must read your mayu, so share or withdraw it
    ana: notice: sent back, as sara @bruno would replace what you read, so read it
    ana: nothing to review
    """))
}

test "an author is told each editor who must read a draft once, and never themselves"
    with scenarios {
  drafts = """
    bruno: begin
    bruno: write unu = dew
    bruno: write inti = sun
    bruno: share inti @ana
    """
  readers = ["ana/a", "ana/b", "bruno/c"].map(name => """
    {name}: begin
    {name}: read unu
    {name}: read inti @bruno
    {name}: write {name} = text
    """)
  links = """
    ana/a: share ana/a @bruno
    ana/b: share ana/b @bruno
    bruno: read ana/a @ana
    bruno: read ana/b @ana
    bruno: read bruno/c @bruno
    ana/a: commit
    ana/b: commit
    bruno: commit
    """
  script = "{drafts}\n{readers.join("\n")}\n{links}"
  with_store(:after(script), () => check_dialogue("""
    > bruno/c: commit
    bruno/c: sent back, as unu @bruno would replace what you read, so read it
    > bruno: review
    bruno: notice: sent back, as ana must read your unu, so share or withdraw it
    bruno: nothing to review
    """))
}

test "a circle's notices name transactions, apart from who is to share and read" with scenarios {
  with_store(:empty, () => check_dialogue("""
    > bruno/x: begin
    bruno/x: began
    > bruno/x: write unu = dew
    bruno/x: drafted unu r1
    > bruno/x: write inti = sun
    bruno/x: drafted inti r2
    > bruno/x: share inti @ana
    bruno/x: shared inti with ana
    > ana/a: begin
    ana: notice: you're invited to read inti @bruno
    ana/a: began
    > ana/a: read unu
    ana/a: unu has no finished entry
    > ana/a: read inti @bruno
    ana/a: inti @bruno r2 = sun
    > ana/a: write yaku = water
    ana/a: drafted yaku r3
    > ana/a: share yaku @bruno
    ana/a: shared yaku with bruno
    > bruno/x: read yaku @ana
    bruno: notice: you're invited to read yaku @ana
    bruno/x: yaku @ana r3 = water
    > bruno: begin
    bruno: began
    > ana/a: commit
    ana/a: waiting for bruno/x
    > bruno/x: commit
    bruno/x: sent back, as ana must read your unu, so share or withdraw it
    > bruno/x: share unu @ana
    bruno/x: shared unu with ana
    > ana/a: read unu @bruno
    ana/a: notice: sent back, as unu @bruno would replace what you read, so ask bruno to share it
    ana: notice: you're invited to read unu @bruno
    ana/a: unu @bruno r1 = dew
    > ana/a: write inti = the sun
    ana/a: drafted inti r4
    > ana/a: commit
    ana/a: waiting for bruno/x
    > bruno/x: commit
    bruno/x: sent back, as inti is also drafted by ana/a in your group, which can keep one
    > ana/a: withdraw inti
    ana/a: notice: sent back, as inti is also drafted by bruno/x in your group, which can keep one
    ana/a: withdrew inti
    > ana/a: commit
    ana/a: waiting for bruno/x
    > bruno/x: commit
    bruno/x: committed together with ana/a
    > entries
    inti r2 by bruno = sun
    unu r1 by bruno = dew
    yaku r3 by ana = water
    > groups
    group of bruno; bruno still editing
    """))
}
