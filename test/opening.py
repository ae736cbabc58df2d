#!/usr/bin/env python3
# Has the built program, $PROGRAM, do slow work, after which each store has to open in under two
# seconds. Replaying the work would take longer. With --full, the sizes are those that users met.
import os
import subprocess
import sys
import time

program = os.environ["PROGRAM"]
is_full = "--full" in sys.argv


def play(store, lines):
    return subprocess.run([program, store], input="\n".join(lines), text=True,
                          stdout=subprocess.PIPE, check=True).stdout


def check_opening(store, reply):
    start = time.monotonic()
    assert play(store, ["show w1"]) == f"{reply}\n", store
    seconds = time.monotonic() - start
    assert seconds < 2, f"{store} took {seconds:.1f} s to open"
    print(f"{store} opened in {seconds:.2f} s")


def writes(name, count, text):
    return [f"{name}: write w{n} = {text}" for n in range(count)]


# Each move goes through 40,000 readings.
redrafted = (["ana: begin"] + writes("ana", 100_000, "a definition of ordinary length")
             + ["ana: commit", "bruno: begin"] + writes("bruno", 40_000, "new") + ["bruno: review"])
moves = [f"bruno: move w{n} @bruno/later" for n in range(5_000 if is_full else 800)]
first_entry = "w1 r2 by ana = a definition of ordinary length"
play("moved", redrafted + moves)
check_opening("moved", first_entry)

# One commit frees many waiting transactions.
queue = ["carla: begin", "carla: write killa = moon", "carla: share killa @bruno", "bruno: begin",
         "bruno: read killa @carla"]
for n in range(30_000 if is_full else 5_000):
    queue += [f"bruno: write w{n} = new", f"bruno: move w{n} @bruno/t{n}", f"bruno/t{n}: commit"]
play("freed", queue + ["carla: commit"])
check_opening("freed", "w1 r3 by bruno = new")
