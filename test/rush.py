#!/usr/bin/env python3
"""A rush of real processes: waiters amend, add and bin at random while cooks claim, and some of each are killed.

Afterward, what the waiters were told has to agree with what the cooks did.
"""
import ctypes
import json
import os
import random
import re
import signal
import subprocess
import threading
import time
from collections import Counter
from concurrent.futures import ThreadPoolExecutor
from pathlib import Path

PROGRAM = os.environ["PROGRAM"]
STATIONS = ["grill", "fryer"]
MENU = {
    "stations": {station: {"cooks": 2} for station in STATIONS},
    "components": {
        "steak": {"station": "grill", "seconds": 0, "options": [["rare", "medium"], ["no-salt"]]},
        "fries": {"station": "fryer", "seconds": 0, "options": [["no-salt"]]},
    },
    "dishes": {"steak-frites": ["steak", "fries"], "fries": ["fries"]},
}
FOODS = {
    "fries": ["fries"],
    "fries+no-salt": ["fries+no-salt"],
    "steak-frites+rare": ["steak+rare", "fries"],
    "steak-frites+medium": ["steak+medium", "fries"],
    "steak-frites+no-salt+rare": ["steak+no-salt+rare", "fries+no-salt"],
}

told = []  # all that the waiters saw
cooked = []  # all that the cooks saw
claimed = []  # the numbers that cooks won, as the kernel saw it
in_hand = {}  # the food of each ticket that a cook had open when it was killed, by number
spoiled = []  # the numbers that waiters binned
added = []  # each dish that a waiter added to the party's order, with the revision that it made
closing = threading.Event()


def start(*words):
    pipe = subprocess.PIPE
    return subprocess.Popen([PROGRAM, *words], stdout=pipe, stderr=pipe, text=True)


def chase(*words):
    process = start(*words)
    out, err = process.communicate(timeout=120)
    assert process.returncode == 0, (words, err)
    told.append(out + err)
    return out


def run_briefly(seconds, *words):
    process = start(*words)
    time.sleep(seconds)
    try:
        if words[0] == "station":
            note_ticket_in_hand(process.pid)
    finally:
        process.kill()
    out, err = process.communicate()
    assert process.returncode in (0, -9), (words, err)
    return out + err


def note_ticket_in_hand(pid):
    """Stops a cook for good, and reads its ticket, which it may not have named yet.

    A cook keeps the file open from before its claim until it's done, so it can be read here even
    if a terminal has binned the food and deleted the file.
    """
    os.kill(pid, signal.SIGSTOP)
    if os.waitid(os.P_PID, pid, os.WSTOPPED | os.WEXITED | os.WNOWAIT).si_code != os.CLD_STOPPED:
        return
    for file in Path(f"/proc/{pid}/fd").iterdir():
        name = re.search(r"/(\d+)\.(waiting|cooking)( \(deleted\))?$", os.readlink(file))
        if name:
            food = json.loads(file.read_text())["food"]
            in_hand[name[1]] = "+".join([food["component"], *food["modifications"]])


def watch_renames():
    """A cook may be killed before it says what it has started, and stale food isn't taken over."""
    libc, in_moved_to = ctypes.CDLL(None), 0x80
    watch = libc.inotify_init1(os.O_NONBLOCK)
    for station in STATIONS:
        assert libc.inotify_add_watch(watch, f"stations/{station}".encode(), in_moved_to) >= 0
    return open(watch, "rb", buffering=0)


def note_claims():
    claimed.extend(re.findall(r"(\d+)\.cooking\0", (renames.read() or b"").decode("latin-1")))


def cook(station):
    while not closing.is_set():
        cooked.append(run_briefly(random.uniform(0, 0.05), "station", station, "--timer"))
        note_claims()
        time.sleep(random.uniform(0, 0.2))  # Tickets pile up meanwhile, so that some are caught.


def wait_on(table):
    """Returns the dishes that the table finally asked for."""
    dishes = ["fries"]
    chase("order", table, *dishes)
    for turn in range(150):
        if table == "t1" and turn == 110:
            set_spare_life(3600)
        dishes = random.choices(list(FOODS), k=random.randint(1, 4))
        if random.random() < 0.3:
            told.append(run_briefly(random.uniform(0, 0.02), "amend", table, *dishes))
        finished = re.findall(r"#(\d+) \S+ +done at", chase("amend", table, *dishes))
        if finished and random.random() < 0.3:
            spoil(random.choice(finished))
        if random.random() < 0.15:
            add_to_party(random.choice(list(FOODS)))
    return dishes


def add_to_party(dish):
    """All the waiters share this order, and none knows what the others have added."""
    insist = []
    while True:
        process = start("add", "party", dish, *insist)
        out, err = process.communicate(timeout=120)
        told.append(out + err)
        if process.returncode == 0:
            break
        refusal = re.search(r"is at revision (\d+)" if insist else r"added already.*--revision (\d+)", err)
        assert process.returncode == 1 and refusal, err
        insist = ["--revision", refusal[1]]
    added.append((int(re.search(r"party, revision (\d+)", out)[1]), dish))


def spoil(number):
    """Bins one of a table's own portions. The first try may be killed, so the second may be refused."""
    told.append(run_briefly(random.uniform(0, 0.02), "bin", number))
    process = start("bin", number)
    out, err = process.communicate(timeout=120)
    assert process.returncode == 0 or f"#{number} isn't finished food" in err, err
    told.append(out + err)
    spoiled.append(number)


def tickets(pattern, texts):
    """Returns the number and food of the ticket that follows each match."""
    return re.findall(rf"{pattern} +#(\d+) ([\w+-]+)", "\n".join(texts))


def set_spare_life(seconds):
    with open("menu.new", "w") as file:
        json.dump({**MENU, "spare_seconds": seconds}, file)
    os.rename("menu.new", "menu.json")


# At first no spare is kept, so that most amendments race a cook. Later ones mostly reuse food.
set_spare_life(0)
tables = ["t1", "t2", "t3", "t4"]
chase("order", "party", "fries")
renames = watch_renames()
with ThreadPoolExecutor(8) as pool:
    cooks = [pool.submit(cook, station) for station in STATIONS * 2]
    try:
        last_asked = list(pool.map(wait_on, tables))
    finally:
        closing.set()
    for each in cooks:
        each.result()

for station in STATIONS:
    cooked.append(chase("station", station, "--timer", "--until-idle"))
note_claims()

started = dict(tickets("(?:started|took over)", cooked))
caught = dict(tickets("caught", told))
too_late = dict(tickets("too late", told))
assert not caught.keys() & set(claimed), "a ticket was both caught and cooked"
assert too_late.keys() | started.keys() <= set(claimed), "a ticket was called started, but no cook won it"
assert len(set(claimed)) == len(claimed), "a ticket was claimed twice"
for word in ["started", "done"]:
    assert max(Counter(tickets(word, cooked)).values()) == 1, f"a ticket was {word} twice"

added.sort()
assert [revision for revision, _ in added] == list(range(2, len(added) + 2)), "an add was undone"
party = ["fries"] + [dish for _, dish in added]

served = []
for table, dishes in zip(tables + ["party"], last_asked + [party]):
    plate = [number for number, _ in tickets("   ", [chase("serve", table)])]
    assert [started[number] for number in plate] == [food for dish in dishes for food in FOODS[dish]]
    served += plate

board = chase("show")
kept = served + [number for number, _ in tickets("spare:", [board])]
assert len(set(kept)) == len(kept), "a portion is in two places"
assert not set(spoiled) & set(kept), "binned food was served or kept"
waste = {food: int(count) for count, food in re.findall(r"thrown away: (\d+) x (\S+)", board)}
counted = Counter(started[number] for number in kept) + Counter(waste)
foods = {**in_hand, **started}
assert in_hand.items() | too_late.items() <= foods.items(), "a ticket was named as two foods"
assert counted == Counter(foods[number] for number in claimed), "started food wasn't counted once, as itself"
print(f"{len(caught)} caught, {len(too_late)} too late, {len(spoiled)} binned, {len(tickets('reused', told))} reused")
