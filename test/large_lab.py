#!/usr/bin/env python3
"""Runs the built program on a large lab, and kills it again and again while lots are dragged."""
import os
import random
import shutil
import subprocess
import sys
import time

PROGRAM = os.environ["PROGRAM"]
LOT_COUNT = int(sys.argv[1]) if len(sys.argv) > 1 else 3000
STAGES = ["Received", "Roasted", "Cupped", "Approved", "Rejected"]


def ask(command, *lot):
    return subprocess.run([PROGRAM, command, "lab", *lot], capture_output=True, text=True).stdout


def start():
    return subprocess.Popen([PROGRAM, "watch", "lab"], stderr=open("daemon.log", "a"))


def wait_until_idle(what):
    began = time.monotonic()
    while not (board := ask("board")) or "still to be checked" in board:
        assert daemon.poll() is None, "the daemon stopped"
        assert time.monotonic() < began + 300, board[:1000]
        time.sleep(0.2)
    print(f"{what}: {time.monotonic() - began:.1f} s")


def deserves_approval(number):
    return number % 50 != 0


def is_recupped(number):
    return number % 6 == 0


def sheets_of(number):
    sheets = {
        "roast.sheet": "level: light",
        "moisture.sheet": "percent: 11" if deserves_approval(number) else "percent: 14",
        "cupping-ann.sheet": "grader: Ann\nscore: 84",
        "cupping-bo.sheet": "grader: Bo\nscore: 85",
    }
    if is_recupped(number):
        sheets["cupping-bo.sheet"] = "grader: Bo\nscore: 81"
        sheets["cupping-ann-2.sheet"] = "round: 2\ngrader: Ann\nscore: 83.5"
        sheets["cupping-bo-2.sheet"] = "round: 2\ngrader: Bo\nscore: 83"
    return {name: f"sample: {number}\n{text}\n" for name, text in sheets.items()}


def check_folders():
    numbers = []
    for stage in STAGES:
        for lot in os.scandir(f"lab/{stage}"):
            number = int(open(f"{lot.path}/number").read())
            numbers.append(number)
            assert stage != "Approved" or deserves_approval(number), lot.path
            for name, text in sheets_of(number).items():
                assert open(f"{lot.path}/{name}").read() == text, lot.path
    assert sorted(numbers) == list(range(LOT_COUNT)), "a lot was lost"
    assert ask("report").split()[:2] == ["Lots", str(LOT_COUNT)], "a lot wasn't recognized"
    repeated = ask("report").split("Repeated lots")[1].split()[0]
    assert int(repeated) == sum(map(is_recupped, range(LOT_COUNT)))


def drag_at_random(rng):
    source, target = rng.sample(STAGES, 2)
    names = os.listdir(f"lab/{source}")
    try:
        # Few names, so that the daemon often finds a lot's place taken.
        if names:
            os.rename(f"lab/{source}/{rng.choice(names)}", f"lab/{target}/lot {rng.randrange(40)}")
    except OSError:
        pass  # The daemon moved it first, or the name is taken.


subprocess.run([PROGRAM, "init", "lab"], check=True)
rules = open("lab/rules.txt").read().replace("settle 2s", "settle 50ms")
with open("lab/rules.txt", "w") as file:
    file.write(rules)
for number in range(LOT_COUNT):
    os.mkdir(f"lab/Approved/{number}")
    for name, text in {**sheets_of(number), "number": str(number)}.items():
        with open(f"lab/Approved/{number}/{name}", "w") as file:
            file.write(text)

daemon = start()
try:
    wait_until_idle(f"taking in {LOT_COUNT} lots")
    check_folders()
    assert len(os.listdir("lab/Approved")) == sum(map(deserves_approval, range(LOT_COUNT)))

    rng = random.Random(1)
    for _ in range(12):
        for _ in range(rng.randrange(20, 120)):
            drag_at_random(rng)
            time.sleep(0.005)
        daemon.kill()
        daemon.wait()
        drag_at_random(rng)
        daemon = start()
    wait_until_idle("recovering")
    check_folders()
    assert "[inferred after downtime] arrived" in ask("history", f"L{LOT_COUNT}")
finally:
    daemon.kill()
    daemon.wait()
shutil.rmtree("lab")
