#!/usr/bin/env python3
"""Tallies what `screen` prints for random accounts, as if by hand, and compares it with `roster`."""
import json
import os
import random
import re
import subprocess
import tempfile

# A library's scripts start in the project's folder, which is no place for these files.
scratch = tempfile.TemporaryDirectory()
os.chdir(scratch.name)

# Each place, with those that it contains at any depth.
INSIDE = {
    "Morocco": {"Taounate", "Galaz", "Ourtzagh", "Fès"},
    "Taounate": {"Galaz", "Ourtzagh"},
    "Galaz": set(), "Ourtzagh": set(), "Fès": set(), "France": set(),
}
PLACES = [
    {"name": "Morocco", "contains": [
        {"name": "Taounate", "contains": [{"name": "Galaz"}, {"name": "Ourtzagh"}]},
        {"name": "Fès"}]},
    {"name": "France"},
]
draw = random.Random(1)


def draw_criteria():
    return {"min_childhood_months": draw.choice([12, 36, 60, 120]),
            "max_months_away": draw.choice([None, 36, 400])}


def draw_volunteer(number):
    """Moves mostly on a birthday, so that ties are common."""
    homes = [*INSIDE, "Galaz", "Ourtzagh", "Fès", "unknown"]
    ages = sorted(draw.choice([3, 4, 6, 8, 9, 30, 62]) for _ in range(draw.randrange(4)))
    moves = [{"to": draw.choice(homes),
              "when": draw.choice([f"{1961 + age}-03"] * 4 + [f"age {age}", "unknown"])}
             for age in ages]
    return {"id": f"v{number}", "born": "1961-03", "interviewed": "2026-05",
            "first_home": draw.choice(homes), "moves": moves}


def run(command):
    arguments = [os.environ["PROGRAM"], command, "study.json", "volunteers.json"]
    return subprocess.run(arguments, capture_output=True, text=True, timeout=120)


def tally(screened, localities):
    """Gives the roster's lines. A supplementary speaker who might be core has a line of "?"."""
    speakers = {(place, rank): [] for place in localities for rank in ("core", "supplementary")}
    others = {"To follow up": [], "Not eligible": []}
    for name, report in re.findall(r"^(\S+)\n((?:  .*\n)+)", screened, re.M):
        found = re.findall(r"^  (\w+): (core|supplementary) speaker \(childhood months: (\d+)", report, re.M)
        questions = re.findall(r"^  Ask: .*", report, re.M)
        if not found:
            lines = [f"  {name}"] + [f"  {question}" for question in questions]
            others["To follow up" if questions else "Not eligible"].append(lines)
            continue

        best = "core" if ": core speaker" in report else "supplementary"
        kept = {place: int(months) for place, rank, months in found if rank == best}
        left = [place for place in localities if place in kept and not INSIDE[place] & kept.keys()]
        most = max(kept[place] for place in left)
        place = next(place for place in left if kept[place] == most)
        might_be_core = best != "core" and re.search("follow up, (may be )?core", report)
        speakers[place, best].append([f"  {name}: {best} speaker"] + ["?"] * bool(might_be_core))

    lines = []
    for place in localities:
        core, supplementary = speakers[place, "core"], speakers[place, "supplementary"]
        lines.append(f"{place} ({len(core)} core, {len(supplementary)} supplementary)")
        lines += sum(core + supplementary, [])
    for heading, members in others.items():
        lines += [f"{heading} ({len(members)})"] + sum(members, [])
    return lines


still_asked = 0
for _ in range(60):
    localities = draw.sample(list(INSIDE), draw.randint(1, len(INSIDE)))
    with open("study.json", "w") as file:
        json.dump({"places": PLACES, "localities": localities, "childhood": {"until_age": 12},
                   "core": draw_criteria(), "supplementary": draw_criteria()}, file)
    with open("volunteers.json", "w") as file:
        json.dump([draw_volunteer(number) for number in range(300)], file)

    screen, roster = run("screen"), run("roster")
    assert screen.returncode in (0, 1), screen.stderr
    assert (roster.returncode, roster.stderr) == (screen.returncode, screen.stderr)

    # `screen` doesn't print which locality a question is for, so a speaker's aren't compared here.
    listed = re.sub(r"(?<= speaker\n)(    Ask: .*\n)+", "?\n", roster.stdout).splitlines()
    assert listed == tally(screen.stdout, localities), localities
    still_asked += listed.count("?")

assert still_asked > 0
