#!/usr/bin/env python3
"""Runs the built program, $PROGRAM, on national surveys and on some very long accounts."""
import json
import os
import subprocess
import tempfile

PROVINCES, VILLAGES, LANGUAGES, VOLUNTEERS = 75, 20, 8_000, 10_000

# A library's scripts start in the project's folder, which is no place for these files.
scratch = tempfile.TemporaryDirectory()
os.chdir(scratch.name)


def village(province, number):
    return f"Village {province}-{number}"


def run(command, volunteers):
    with open("volunteers.json", "w") as file:
        json.dump(volunteers, file)
    arguments = [os.environ["PROGRAM"], command, "study.json", "volunteers.json"]
    return subprocess.run(arguments, check=True, capture_output=True, text=True, timeout=120).stdout


def volunteer(number):
    """Grows up in two villages of one province, and then spends up to two years elsewhere."""
    province = number % PROVINCES
    moves = [
        {"to": village(province, 1), "when": "about age 4"},
        {"to": village((province + 1) % PROVINCES, 0), "when": "1990"},
        {"to": village(province, 1), "when": "1991"},
    ]
    return {"id": f"v{number}", "born": "1960s", "interviewed": "2026-01",
            "first_home": village(province, 0), "moves": moves,
            "languages": ["Langue 0", f"Language {2 + number % (LANGUAGES - 2)}"]}


provinces = [
    {"name": f"Province {p}", "contains": [{"name": village(p, v)} for v in range(VILLAGES)]}
    for p in range(PROVINCES)
]
with open("study.json", "w") as file:
    json.dump({
        "places": [{"name": "Morocco", "contains": provinces}],
        "localities": [name for p in range(PROVINCES) for name in (f"Province {p}", village(p, 1))],
        "languages": [{"name": f"Language {n}", "also": [f"Langue {n}"]} for n in range(LANGUAGES)],
        "childhood": {"until_age": 12},
        "core": {"min_childhood_months": 120, "max_months_away": 36,
                 "required_languages": ["Language 0"], "excluded_languages": ["Langue 1"]},
        "supplementary": {"min_childhood_months": 60},
    }, file)

survey = [volunteer(number) for number in range(VOLUNTEERS)]
screened = run("screen", survey)
assert screened.count(": core speaker (childhood months: 144; months away since: 1 to 23)") == VOLUNTEERS
assert screened.count(": follow up, core or supplementary (childhood months: 61 to 120;") == VOLUNTEERS
assert run("months", survey).count("Morocco (childhood months: 144; months in all: 673 to 792)") == VOLUNTEERS

# Each is filed under their province, in the file's order, and nobody under a village.
expected = []
for p in range(PROVINCES):
    core = [f"  v{number}: core speaker" for number in range(p, VOLUNTEERS, PROVINCES)]
    expected += [f"Province {p} ({len(core)} core, 0 supplementary)", *core,
                 f"{village(p, 1)} (0 core, 0 supplementary)"]
assert run("roster", survey).splitlines() == expected + ["To follow up (0)", "Not eligible (0)"]


def traveler(number, trips, stayed):
    """Leaves one village for another province several times, and remembers only for how long."""
    province = number % PROVINCES
    trip = [{"to": village((province + 1) % PROVINCES, 5), "when": "unknown", "stayed": stayed},
            {"to": village(province, 1), "when": "unknown"}]
    return volunteer(number) | {"first_home": village(province, 1), "moves": trip * trips}


# The same number of volunteers with lengths. Each line comes up for a village and for its province.
travelers = [traveler(number, 3, "1 year") for number in range(VOLUNTEERS)]
undecided = ": follow up, core or supplementary (childhood months: 90 to 144; months away since: 0 to 54)"
assert run("screen", travelers).count(undecided) == 2 * VOLUNTEERS
assert run("months", travelers).count("(childhood months: 0 to 54; months in all: 18 to 54)") == 2 * VOLUNTEERS
assert "To follow up (500)" in run("roster", travelers[:500])

# Core allows 60 months away in all, so every way to place these 61 has to be ruled out.
commuter = traveler(0, 61, "1 month") | {"born": "1906-01..1990"}
assert ("Province 0: supplementary speaker (childhood months: 83 to 144; months away since: 0 to 61)"
        in run("screen", [commuter]))

# A thousand moves within one province, with nothing known of their dates.
wanderer = volunteer(0) | {
    "born": "1920..2000",
    "moves": [{"to": village(0, move % VILLAGES), "when": "unknown"} for move in range(1000)],
}
assert "Province 0: core speaker (childhood months: 144; months away since: 0)" in run("screen", [wanderer])
assert "Province 0 (childhood months: 144; months in all: 301 to 1272)" in run("months", [wanderer])
assert "Province 0 (1 core, 0 supplementary)" in run("roster", [wanderer])

# The same, with the widest birth that's allowed.
ageless = wanderer | {"born": "1906-01..2026-01"}
assert "Province 0 (childhood months: 0 to 144; months in all: 0 to 1440)" in run("months", [ageless])

# A report that can't be written in full mustn't pass for a complete one.
if os.path.exists("/dev/full"):
    for command in ("screen", "roster"):
        with open("/dev/full", "w") as full:
            arguments = [os.environ["PROGRAM"], command, "study.json", "volunteers.json"]
            lost = subprocess.run(arguments, stdout=full, stderr=subprocess.PIPE, text=True, timeout=120)
        assert lost.returncode == 3 and "the output is incomplete" in lost.stderr, lost
