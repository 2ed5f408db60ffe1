#!/usr/bin/env python3
"""Runs the built program on a whole feature: 1,400 names in seven minutes.

Give a number, such as 10, to multiply the names, sections, promises and running time.
"""
import csv
import json
import os
import random
import subprocess
import sys
import time

SCALE = int(sys.argv[1]) if len(sys.argv) > 1 else 1
rng = random.Random(7)

departments = [{"name": f"Department {n}", "columns": [1, 2, 3], "name_size": 30} for n in range(20 * SCALE)]
vendors = [{"name": f"Studio {n}", "columns": [2, 3, 4], "allowance": 10} for n in range(5 * SCALE)]
sections = departments + vendors
people = [
    {
        "id": f"p{n}",
        "name": f"Person {n}",
        "section": rng.choice(sections)["name"],
        "role": f"Role {rng.randrange(6)}",
        "weeks": rng.randrange(1, 200),
    }
    for n in range(1400 * SCALE)
]


def random_promise(kind, person):
    promise = {"kind": kind, "person": person["id"]}
    if kind in ("before", "as_large_as"):
        promise["other"] = rng.choice([other for other in people[: 100 * SCALE] if other != person])["id"]
    if kind == "min_size":
        promise["size"] = rng.randrange(24, 61)
    return promise


def readings(schedule):
    """Returns each id's position, size, frames on a card and whether it's alone."""
    seen = [(card["name"], card["end"] - card["start"], True) for card in schedule["cards"]]
    for line in schedule["roll"]:
        row = line["content"]
        seen += [(name, 0, row["columns"] == 1) for name in row.get("names", [])]
    by_id = {
        name["id"]: {**name, "at": at, "card": card, "alone": alone}
        for at, (name, card, alone) in enumerate(seen)
    }
    assert len(by_id) == len(seen), "someone is credited twice"
    return by_id


def is_kept(promise, shown, lines):
    if promise["kind"] == "min_lines":
        members = [person for person in people if person["section"] == promise["section"]]
        return lines[promise["section"]] >= promise["lines"] or all(m["id"] in shown for m in members)

    holder, other = shown.get(promise["person"]), shown.get(promise.get("other"))
    if not holder or ("other" in promise and not other):
        return False
    return {
        "credit": lambda: True,
        "solo_card": lambda: holder["card"] >= 72,
        "own_line": lambda: holder["alone"],
        "min_size": lambda: holder["size"] >= promise["size"],
        "as_large_as": lambda: holder["size"] >= other["size"],
        "before": lambda: holder["at"] < other["at"],
        "first_in_section": lambda: holder["card"] > 0
        or holder is next(n for n in shown.values() if n["section"] == holder["section"] and not n["card"]),
    }[promise["kind"]]()


def check_notices(notices, credits, lines):
    schedule = credits["schedule"]
    for key in ("opening", "closing"):
        stills = [(still["title"], still["end"] - still["start"]) for still in schedule[key]]
        assert stills == [(each["title"], 72) for each in notices if each["kind"] == key + "_card"]

    not_shown = [each["title"] for each in notices if each["kind"] == "logo" and not lines[each["section"]]]
    assert credits["logos_not_shown"] == not_shown

    by_title = {each["title"]: each for each in notices}
    shown, section = [], None
    for line in schedule["roll"]:
        content = line["content"]
        if content["kind"] == "section":
            section = content["title"]
        if content["kind"] in ("block", "logo"):
            notice = by_title[content["title"]]
            owner = notice.get("section", notice.get("after"))
            assert line["size"] == notice["height"] and (owner in (None, section) or not lines[owner])
            shown.append(content["title"])
    assert sorted(shown + not_shown) == sorted(each["title"] for each in notices if "height" in each)


def check_headings(roll):
    """Each name is under its own section and role, and no heading repeats the line above it."""
    section = role = above = None
    for line in roll:
        content = line["content"]
        heading = content["title"] if content["kind"] in ("section", "role") else None
        assert heading is None or heading != above
        if content["kind"] == "section":
            section = heading
        role, above = heading or role, heading
        assert all((name["section"], name["role"]) == (section, role) for name in content.get("names", []))


def check(title, promises, policy, notices=()):
    timing = {"frames": 10080 * SCALE, "max_pixels_per_second": 80}
    with open("plan.json", "w") as file:
        plan = {"timing": timing, "policy": policy, "sections": sections, "promises": promises}
        json.dump({**plan, "notices": notices} if notices else plan, file)
    with open("people.csv", "w", newline="") as file:
        writer = csv.DictWriter(file, people[0].keys())
        writer.writeheader()
        writer.writerows(people)

    began = time.monotonic()
    run = subprocess.run([os.environ["PROGRAM"], "plan.json", "people.csv", "--json"], capture_output=True)
    seconds = time.monotonic() - began
    assert run.stderr == b"", run.stderr
    credits = json.loads(run.stdout)
    schedule = credits["schedule"]
    assert run.returncode == (1 if credits["conflicts"] else 0)

    closing_frames = sum(still["end"] - still["start"] for still in schedule["closing"])
    assert schedule["roll"][-1]["end"] + closing_frames == schedule["frames"] <= timing["frames"]
    assert schedule["pixels_per_frame"] * 24 <= timing["max_pixels_per_second"]

    shown = readings(schedule)
    omitted = [omission["person"]["id"] for omission in credits["omissions"]]
    assert sorted([*shown, *omitted]) == sorted(person["id"] for person in people)

    # The film is too full for everyone, so there can't be time left for a role heading and a line.
    assert any(omission["reason"] == "no_room" for omission in credits["omissions"])
    assert (timing["frames"] - schedule["frames"]) * 3 < 44 + 40

    lines = {section["name"]: 0 for section in sections}
    for line in schedule["roll"]:
        if line["content"]["kind"] == "names":
            lines[line["content"]["names"][0]["section"]] += 1
    assert all(lines[vendor["name"]] <= vendor["allowance"] for vendor in vendors)
    check_notices(notices, credits, lines)
    check_headings(schedule["roll"])

    rows = [line["content"] for line in schedule["roll"] if line["content"]["kind"] == "names"]
    with_space = {(row["names"][0]["section"], row["names"][0]["role"]) for row in rows if len(row["names"]) < row["columns"]}
    assert all(person["id"] in shown for person in people if (person["section"], person["role"]) in with_space)

    broken = [at + 1 for at, promise in enumerate(promises) if not is_kept(promise, shown, lines)]
    assert broken == [conflict["number"] for conflict in credits["conflicts"]]
    print(f"{title}: {len(shown)} credited, {len(broken)} of {len(promises)} promises in conflict, {seconds:.2f} s")
    return lines


KINDS = ["credit", "own_line", "min_size", "as_large_as", "before", "first_in_section"]
usual = [random_promise("solo_card", person) for person in people[: 12 * SCALE]]
usual += [{"kind": "min_lines", "section": vendor["name"], "lines": 8} for vendor in vendors]
usual += [random_promise(rng.choice(KINDS), person) for person in people[: 150 * SCALE]]
crowded = [random_promise(rng.choice(KINDS), person) for person in people]
crowded += [random_promise("solo_card", person) for person in people[:: 50]]

check("usual contracts, in proportion", usual, "proportional")
check("usual contracts, by most weeks", usual, "most_weeks")
check("a promise for everyone", crowded, "proportional")

# Others have to match these people's type, so each conflict has to weigh what their cards would move.
matched = crowded[: len(people)] + usual[: 12 * SCALE]
check("a promise for everyone, and then cards that others match", matched, "proportional")

# A vendor can't have so many lines, and a department can only have them by crediting everyone.
too_much = [promise for promise in usual if promise["kind"] != "min_lines"]
too_much += [{"kind": "min_lines", "section": section["name"], "lines": 99} for section in sections[4 * SCALE :]]
lines = check("more lines than anyone can have", too_much, "most_weeks")
assert all(lines[vendor["name"]] == vendor["allowance"] for vendor in vendors)

# The last vendor's second logo would take the whole running time, so it loses its promised lines.
notices = [{"kind": "opening_card", "title": "Dedication"}, {"kind": "closing_card", "title": "Studio"}]
notices += [{"kind": "block", "title": "Legal", "height": 1500}]
notices += [{"kind": "block", "title": f"Song {n}", "height": 150, "after": rng.choice(sections)["name"]} for n in range(12 * SCALE)]
notices += [{"kind": "logo", "title": f"Logo {n}", "height": 120, "section": vendor["name"]} for n, vendor in enumerate(vendors)]
notices += [{"kind": "logo", "title": "Banner", "height": 30000 * SCALE, "section": vendors[-1]["name"]}]
lines = check("usual contracts, with notices", usual, "proportional", notices)
assert [vendor for vendor in vendors if not lines[vendor["name"]]] == vendors[-1:]
check("a promise for everyone, with notices", crowded, "proportional", notices)

# One role in each section, wherever it stands, takes the section's name.
for person in people:
    if person["role"] == "Role 0":
        person["role"] = person["section"]
check("usual contracts, with roles named after sections", usual, "proportional", notices)
check("a promise for everyone, with roles named after sections", crowded, "proportional")
check("too many lines, with roles named after sections", too_much, "most_weeks")
