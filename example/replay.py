#!/usr/bin/env python3
"""Plays the desks and the stage manager of show.cues.

It replays a week of ordinary nights, and then most of an eventful one, which it leaves open. If it
has run before, it first closes and forgets its old nights. It won't touch a server that has others.
Usage: replay.py PORT
"""
import random
import socket
import sys
from datetime import datetime, timedelta, timezone

# Each cue with its gap in seconds. The actors set the pace of those that are marked loose.
OVERTURE = [("LX 1", 0), ("SQ 1", 8), ("LX 2", 45), ("FLY 1", 0.2)]
KITCHEN = [("LX 3", 12), ("SQ bell", 90, "loose"), ("LX 4", 130, "loose")]
PRINCIPAL = [("SQ 2", 4), ("LX 5", 32), ("AUTO 1", 16), ("LX 6", 24)]
UNDERSTUDY = [("SQ 2u", 4), ("LX 5.5", 40), ("LX 6", 24)]
STORM = [("SQ bell", 65, "loose"), ("SQ 3", 50, "loose"), ("LX 7", 0.1), ("FLY 2", 6)]
ENDING = [("AUTO 2", 14), ("LX 8", 28)]

address = ("127.0.0.1", int(sys.argv[1]))
manager = socket.create_connection(address).makefile("rw")
desk = socket.socket(socket.AF_INET, socket.SOCK_DGRAM)
desk.connect(address)
desk.settimeout(2)
random.seed(1)


def ask(command):
    print(command, file=manager, flush=True)
    head = manager.readline()
    if not head.startswith("OK "):
        sys.exit(f"{command}: {head}")
    return "".join(manager.readline() for _ in range(int(head[3:])))


def fire(at, cues):
    """Reports each cue in turn, and returns the time of the last."""
    for cue, gap, *loose in cues:
        at += timedelta(seconds=gap + random.uniform(-1, 1) * (gap / 4 if loose else 0.1))
        desk.send(f"FIRED {cue} {at.isoformat()}".encode())
        answer = desk.recv(256).decode()
        if not answer.startswith("OK "):
            sys.exit(answer)
    return at


def clear_earlier_runs():
    """Returns how many nights they left, since a name can't be used twice."""
    names = [line.split()[1] for line in ask("NIGHTS").splitlines()]
    if not all(name.startswith("example-") for name in names):
        sys.exit("This server has other nights. Start it with a new --data folder for the example.")
    for command in ["RESUME", "CLOSE"]:
        print(command, file=manager, flush=True)
        manager.readline()  # It's an error if the show isn't stopped, or no night is open.
    for name in names:
        ask(f"FORGET {name}")
    return len(names)


earlier = clear_earlier_runs()
now = datetime.now(timezone.utc)
for night in range(1, 8):
    at = now - timedelta(days=8 - night)
    ask(f"OPEN example-{earlier + night} {at.isoformat()}")
    fire(at + timedelta(minutes=1), OVERTURE + KITCHEN + PRINCIPAL + STORM + ENDING)
    ask("CLOSE")

at = now - timedelta(minutes=18)
ask(f"OPEN example-{earlier + 8} {at.isoformat()}")
late_click = [("LX 1", 60), ("SQ 1", 11), ("LX 2", 42), ("FLY 1", 0.2)]
slow_kitchen = [("LX 3", 12), ("SQ bell", 125), ("LX 4", 170)]
at = fire(at, late_click + slow_kitchen + UNDERSTUDY[:2])

stopped, resumed = at + timedelta(seconds=10), at + timedelta(minutes=6)
ask(f"STOP {stopped.isoformat()} {resumed.isoformat()}")
fire(stopped, [("LX workers", 5)])
fire(resumed, UNDERSTUDY + [("SQ 3", 115), ("LX 7", 0.1), ("FLY 2", 6)])

for command in ["WHERE", "REPORT"]:
    print(f"> {command}\n{ask(command)}")
