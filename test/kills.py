#!/usr/bin/env python3
# Kills the built program, $PROGRAM, again and again while four copies commit circles of editors to
# one store. Every commit that was reported has to survive, and no circle may be half finished. One
# draft of each circle is moved first, and has to be in just one transaction.
import os
import random
import re
import subprocess
import time

program = os.environ["PROGRAM"]
random.seed(1)


def circle(name):
    a, b = f"{name}a", f"{name}b"
    lines = []
    for editor, other in (a, b), (b, a):
        lines += [f"{editor}: begin", f"{editor}: write {editor} = see {other} {'x' * 200}",
                  f"{editor}: share {editor} @{other}"]
    lines += [f"{a}: read {b} @{b}", f"{b}: read {a} @{a}", f"{a}: move {a} @{a}/later"]
    return lines + [f"{a}: abort", f"{a}/later: commit", f"{b}: commit"]


def play(script):
    return subprocess.run([program, "store"], input=script, text=True, stdout=subprocess.PIPE,
                          check=True).stdout


reported, drafted = set(), set()
for round_number in range(20):
    runs = []
    for copy in range(4):
        with open(f"script{copy}", "w") as script:
            for n in range(2000):
                print(*circle(f"r{round_number}c{copy}n{n}"), sep="\n", file=script)
        with open(f"out{copy}", "w") as out:
            runs.append(subprocess.Popen([program, "store", f"script{copy}"], stdout=out))

    try:
        deadline = time.monotonic() + 60
        while not any(os.path.getsize(f"out{copy}") for copy in range(4)):
            assert time.monotonic() < deadline, "no run replied"
            time.sleep(0.005)
        time.sleep(random.uniform(0, 0.2))
    finally:
        for run in runs:
            run.kill()
    assert all(run.wait() in (0, -9) for run in runs)

    for copy in range(4):
        with open(f"out{copy}") as out:
            replies = out.read()
        reported |= set(re.findall(r"^(\w+)(?:/later)?: committed", replies, re.M))
        drafted |= set(re.findall(r"^(\w+): drafted", replies, re.M))

    finished = set(re.findall(r"^(\w+) r\d+ by ", play("entries"), re.M))
    assert reported <= finished, f"lost commits: {reported - finished}"
    for word in finished:
        assert {word[:-1] + "a", word[:-1] + "b"} <= finished, f"half a circle: {word}"

    unfinished = drafted - finished
    statuses = play("".join(f"{editor}: status\n{editor}/later: status\n" for editor in unfinished))
    holders = re.findall(r"^(\w+)(?:/later)?: draft ", statuses, re.M)
    assert sorted(holders) == sorted(unfinished), "lost or doubled drafts"

assert reported, "nothing was committed before a kill"
print(f"{len(reported)} reported commits survived 80 kills")
