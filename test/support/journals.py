"""Writes and reads a shared folder's journal without the program."""
import json
import os
import zlib


def route(goal, *steps, note=None, **solver):
    """With no steps, it's a direct proof."""
    proposal = {"steps": list(map(str, steps)), **({"note": note} if note else {})}
    return {"event": "proposed", "goal": str(goal), "routes": [proposal], **solver}


def failure(goal, **solver):
    return {"event": "failed", "goal": str(goal), "reason": "it gave up", **solver}


def withdrawal(goal, *steps):
    return {"event": "withdrawn", "goal": str(goal), "steps": list(map(str, steps))}


def make_folder(name, events, theorem="T", attempts=1, **solvers):
    os.mkdir(name)
    with open(f"{name}/journal", "w") as journal:
        for entry in [{"theorem": theorem, "attempts": attempts, **solvers}, *events]:
            text = json.dumps(entry)
            journal.write(f"{zlib.crc32(text.encode()):08x} {text}\n")


def events_in(folder):
    with open(f"{folder}/journal") as journal:
        return [json.loads(line.split(" ", 1)[1]) for line in journal][1:]
