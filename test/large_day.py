#!/usr/bin/env python3
# Runs the built program over real sockets on a day far larger than a dealership's, and compares
# each car's verdict, fixes, order, parts and labor with a plain model.
import collections
import os
import random
import re
import sys
import time

sys.dont_write_bytecode = True
sys.path.insert(0, os.path.join(os.path.dirname(os.path.realpath(__file__)), "..", "demo"))
import servers

CARS = int(os.environ.get("CARS", 1000))
CAMPAIGNS = int(os.environ.get("CAMPAIGNS", 1000))
FACTORIES, OPTIONS = ["OHIO", "GENK", "PUNE"], ["TOW", "AWD", "ROOF"]
rng = random.Random(1)


def new_batch():
    first = rng.randrange(100)
    return {
        "factory": rng.choice(FACTORIES),
        "first_serial": first,
        "last_serial": first + rng.randrange(4),
        "options": rng.sample(OPTIONS, rng.randrange(3)),
    }


# A campaign only replaces or requires earlier ones, and often covers the same cars as they do.
campaigns = {}
for n in range(CAMPAIGNS):
    campaign = campaigns[f"R{n}"] = {
        "id": f"R{n}",
        "title": "Fix",
        "coverage": [new_batch() for _ in range(2)],
        "repair_minutes": rng.randrange(90),
        "dismantling": [
            {"code": f"S{step}", "name": f"Step {step}", "minutes": rng.randrange(40)}
            for step in rng.sample(range(8), 2)
        ],
        "parts": [{"number": f"P{rng.randrange(9)}", "name": "Part", "quantity": rng.randint(1, 5)}],
    }
    if n > 0 and rng.random() < 0.7:
        other = campaigns[f"R{rng.randrange(n)}"]
        campaign["coverage"][1] = rng.choice(other["coverage"])
        if rng.random() < 0.5:
            campaign["replaces"] = {"campaign": other["id"], "redo": rng.random() < 0.5}
        else:
            campaign["requires"] = [other["id"]]


def covers(campaign, build):
    return any(
        batch["factory"] == build["factory"]
        and build["serial"] in range(batch["first_serial"], batch["last_serial"] + 1)
        and set(batch["options"]) <= set(build["options"])
        for batch in campaign["coverage"]
    )


def replaced_by(id):
    link = campaigns[id].get("replaces")
    return {link["campaign"]} | replaced_by(link["campaign"]) if link else set()


def is_fixed(id, done):
    link = campaigns[id].get("replaces")
    return id in done or bool(link and not link["redo"] and is_fixed(link["campaign"], done))


data = {"/maker/campaigns": rng.sample(list(campaigns.values()), CAMPAIGNS), "/dealer/bookings": []}
expected = {}
for n in range(CARS):
    vin = f"V{n}"
    data["/dealer/bookings"].append({"id": vin, "time": "08:00", "customer": "Ann", "vin": vin})
    if n % 50 == 0:
        expected[vin] = None
        continue

    build = data[f"/maker/vehicles/{vin}"] = {
        "vin": vin,
        "factory": rng.choice(FACTORIES),
        "serial": rng.randrange(110),
        "options": rng.sample(OPTIONS, rng.randrange(4)),
    }
    covering = [id for id, campaign in campaigns.items() if covers(campaign, build)]
    done = {id for id in covering if rng.random() < 0.4}
    data[f"/dealer/vehicles/{vin}/repairs"] = [
        {"campaign": id, "status": "completed" if id in done else "canceled"} for id in covering
    ]
    replaced = set().union(*map(replaced_by, covering))
    expected[vin] = {id for id in covering if id not in replaced and not is_fixed(id, done)}

start = time.monotonic()
result = servers.run(
    [os.environ["PROGRAM"]], data, int(os.environ.get("PORT", 0)), capture_output=True, text=True
)
print(f"{CARS} cars and {CAMPAIGNS} campaigns took {time.monotonic() - start:.1f} s")
assert result.returncode == 1, result.stderr

sheets = result.stdout.split("\n\n")[1:-1]
assert [sheet.split()[1] for sheet in sheets] == list(expected)
for sheet in sheets:
    status, vin = sheet.split()[:2]
    owed = expected[vin]
    assert status == ("UNCHECKED" if owed is None else "OWED" if owed else "CLEAR"), sheet
    if not owed:
        continue

    jobs = re.findall(r"^    \d+\. (\w+)", sheet, re.M)
    assert sorted(jobs) == sorted(owed), sheet
    steps, parts = collections.Counter(), collections.Counter()
    for at, id in enumerate(jobs):
        for required in campaigns[id].get("requires", []):
            assert not any(required in {later} | replaced_by(later) for later in jobs[at:]), sheet
        for step in campaigns[id]["dismantling"]:
            steps[step["code"]] = max(steps[step["code"]], step["minutes"])
        for part in campaigns[id]["parts"]:
            parts[part["number"]] += part["quantity"]

    hours, minutes = re.search(r"Labor: (?:(\d+) h )?(\d+) min", sheet).groups("0")
    labor = sum(steps.values()) + sum(campaigns[id]["repair_minutes"] for id in jobs)
    assert int(hours) * 60 + int(minutes) == labor, sheet
    assert {part: int(count) for count, part in re.findall(r"(\d+) x  (\w+)", sheet)} == parts, sheet
