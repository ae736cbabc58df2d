#!/usr/bin/env python3
# Has the built program, $PROGRAM, do slow work, after which each store has to open in under two
# seconds. Replaying the work would take longer. With --full, the sizes are those that users met.
import os
import subprocess
import sys
import time

program = os.environ["PROGRAM"]
is_full = "--full" in sys.argv


def play(store, lines):
    return subprocess.run([program, store], input="\n".join(lines), text=True,
                          stdout=subprocess.PIPE, check=True).stdout


def check_opening(store, reply):
    start = time.monotonic()
    assert play(store, ["show w1"]) == f"{reply}\n", store
    seconds = time.monotonic() - start
    assert seconds < 2, f"{store} took {seconds:.1f} s to open"
    print(f"{store} opened in {seconds:.2f} s")


def writes(name, count, text):
    return [f"{name}: write w{n} = {text}" for n in range(count)]


# Each move goes through 40,000 readings.
redrafted = (["ana: begin"] + writes("ana", 100_000, "a definition of ordinary length")
             + ["ana: commit", "bruno: begin"] + writes("bruno", 40_000, "new") + ["bruno: review"])
moves = [f"bruno: move w{n} @bruno/later" for n in range(5_000 if is_full else 800)]
first_entry = "w1 r2 by ana = a definition of ordinary length"
play("moved", redrafted + moves)
check_opening("moved", first_entry)

# One commit frees many waiting transactions, and each of those goes through all that are open.
crowd = [f"e{n}: {request}" for n in range(20_000) for request in ("begin", "read killa")]
queue = ["carla: begin", "carla: write killa = moon", "carla: share killa @bruno", "bruno: begin",
         "bruno: read killa @carla"]
for n in range(30_000 if is_full else 4_000):
    queue += [f"bruno: write w{n} = new", f"bruno: move w{n} @bruno/t{n}", f"bruno/t{n}: commit"]
play("freed", queue + crowd + ["carla: commit"])
check_opening("freed", "w1 r3 by bruno = new")

# Changing a draft, aborting it and committing it each go through every open transaction.
drafted = crowd + ["ana: begin"] + writes("ana", 16_000, "first")
play("changed", drafted + writes("ana", 16_000, "second"))
check_opening("changed", "w1 has no finished entry")
play("aborted", drafted + ["ana: abort"])
check_opening("aborted", "w1 has no finished entry")
play("committed", drafted)
with open("committed/journal", "rb") as journal:
    play("committed", ["ana: commit"])
    records = journal.read()
check_opening("committed", "w1 r2 by ana = first")

# A journal that's compacted is replaced, so the file that was open there ends with the commit.
# That's what a kill or an earlier build would leave, and it may only be slow once more.
os.mkdir("left")
with open("left/journal", "wb") as journal:
    journal.write(records)
play("left", ["show w1"])
check_opening("left", "w1 r2 by ana = first")

# The work adds up, though none of these runs does much of it.
play("piecemeal", redrafted)
for first in range(0, 500, 25):
    play("piecemeal", moves[first:first + 25])
check_opening("piecemeal", first_entry)
