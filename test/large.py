#!/usr/bin/env python3
"""Merges networks far larger than any valley's, and checks what's saved against the input."""
import csv
import os
import random
import re
import shutil
import subprocess

PROGRAM = os.environ["PROGRAM"]


def run(*arguments, exit_code=0):
    done = subprocess.run([PROGRAM, *arguments], capture_output=True, text=True)
    assert done.returncode == exit_code, done.stderr[:1000]
    return done.stderr


def write(path, header, rows):
    with open(path, "w", newline="") as file:
        csv.writer(file).writerows([header.split(), *rows])


def read(path):
    with open(path, encoding="utf-8") as file:
        return file.read()


def check_pages(folder, new):
    """The pages have to be whole too. `new` has the number for each village and old number."""
    directories = {}
    for (village, _), now in new.items():
        directories.setdefault(f"directory-{village.lower().replace(' ', '-')}.txt", []).append(now)
    assert set(os.listdir(folder)) == {"exchange.csv", "numbers.csv", "shortcuts.txt", *directories}
    for name, numbers in directories.items():
        listed = re.findall(r"  (\d+)(?:  \(antes \d+\))?\n", read(f"{folder}/{name}"))
        assert sorted(listed) == sorted(numbers), f"{name} isn't whole"

    listed = re.findall(r"(?m)^(\d+) +(\d+) .*\n", read(f"{folder}/shortcuts.txt"))
    changes = [(was, now) for (_, was), now in new.items() if was != now]
    assert sorted(listed) == sorted(changes), "shortcuts.txt isn't whole"

    listed = re.findall(r"(?m)^(.*),(\d+),(\d+),active\n", read(f"{folder}/numbers.csv"))
    assert sorted(listed) == sorted((*line, now) for line, now in new.items()), "numbers.csv"


def published(folder):
    with open(f"{folder}/numbers.csv", newline="") as file:
        return list(csv.DictReader(file))


def check_held(folder, earlier, new):
    """Returns the lines that are held. `new` has the number for each village and old number."""
    rows = published(earlier)
    active = {(r["village"], r["old_number"]): r["number"] for r in rows if r["status"] == "active"}
    past = {row[column] for row in rows for column in ["old_number", "number"]}
    for (village, was), now in new.items():
        if (village, was) in active:
            assert now == active[village, was], f"{village}'s {was} wasn't held"
        else:
            assert now == was or now not in past, f"{now} was given out again"

    assert [row for row in published(folder) if row["status"] == "retired"] == [
        {**row, "status": "retired"}
        for row in rows
        if row["status"] == "retired" or (row["village"], row["old_number"]) not in new
    ], "a retired row was lost"
    return active


def merge(name, numbers_by_village, reserved, keep=None, chosen={}):
    """Returns the length of the longest new number. The first number of a village is a group."""
    rng = random.Random(1)
    phones, groups, services, forwards, before = [], [], [], [], {}
    for index, (group, *numbers) in enumerate(numbers_by_village):
        village = f"Pueblo {index}"
        members = rng.sample(numbers, 5)
        groups.append([village, group, "Clínica", " ".join(members)])
        services.append([village, "911", "Emergencias", "yes", group])
        before[village, group] = [("dialed", member) for member in members]
        before[village, "911"] = [("dialed", group)]
        for number in numbers:
            sim, to = str(len(phones)), rng.choice(numbers)
            phones.append([village, number, f"Persona {sim}", sim])
            forwards.append([village, number, "busy", to])
            before[village, number] = [("dialed", f"sim:{sim}"), ("busy", to)]

    os.mkdir(name)
    write(f"{name}/subscribers.csv", "village number name sim", phones)
    write(f"{name}/groups.csv", "village number name members", groups)
    write(f"{name}/services.csv", "village code name emergency to", services)
    write(f"{name}/forwards.csv", "village from when to", forwards)
    write(f"{name}/reserved.csv", "first last purpose", [[*ends, ""] for ends in reserved])
    options = [f"--prefix={village}={prefix}" for village, prefix in chosen.items()]
    run(name, f"{name}-plan", *options, *(["--keep", f"{keep}-plan"] if keep else []))

    with open(f"{name}-plan/exchange.csv", newline="") as file:
        rows = list(csv.DictReader(file))
    new = {(row["village"], row["old_number"]): row["number"] for row in rows}
    after = {}
    for row in rows:
        after.setdefault((row["village"], row["old_number"]), []).append((row["when"], row["to"]))

    assert after == {
        (village, number): [(when, to if ":" in to else new[village, to]) for when, to in routes]
        for (village, number), routes in before.items()
    }, "a route changed"
    dialable = sorted(["911", *(now for (_, was), now in new.items() if was != "911")])
    assert not any(b.startswith(a) for a, b in zip(dialable, dialable[1:])), "numbers clash"
    old = {was for _, was in before}
    held = check_held(f"{name}-plan", f"{keep}-plan", new) if keep else {}
    held_numbers = {new[line] for line in held if line in new}
    for (village, was), now in new.items():
        is_unused = now not in old or (village, was) in held
        assert now == was or (was != "911" and is_unused), f"{was} became {now}"
        assert not any(first <= now[: len(first)] <= last for first, last in reserved), now
        if now != was and (village, was) not in held:
            if village in chosen:
                wanted = chosen[village] + was
                is_blocked = any(wanted[:size] in held_numbers for size in range(len(wanted)))
                assert (now == wanted) != is_blocked, f"{village}'s {was} became {now}"
            else:
                assert not now.startswith(tuple(chosen.values())), f"{now} was set aside"
    check_pages(f"{name}-plan", new)
    return max(map(len, dialable))


def span(first, last):
    return [str(number) for number in range(first, last + 1)]


# Every village counts up from the same number, so nearly all have to change.
assert merge("same", [span(2000, 3999)] * 50, [("0", "0"), ("8000", "8999")]) == 6

# A rerun changes nothing.
run("same", "again", "--keep", "same-plan")
for file in os.listdir("same-plan"):
    assert read(f"again/{file}") == read(f"same-plan/{file}"), f"{file} changed"

# A numbers.csv that has lost all of its rows is refused, and each number is named once.
lost = sorted({row["number"] for row in published("again")})
write("again/numbers.csv", "village old_number number status", [])
errors = run("same", "refused", "--keep", "again", exit_code=1)
assert [line.split()[1] for line in errors.splitlines()] == lost and not os.path.exists("refused")

# Half of these former numbers are in service again, and each of the others gains a row.
former = [(f"Pueblo {index}", number) for number in span(3000, 4999) for index in range(50)]
shutil.copytree("same", "former")
phones = [f"{line},".split(",") for line in read("same/subscribers.csv").splitlines()[1:]]
phones += [[*line, "", "", "former"] for line in former]
write("former/subscribers.csv", "village number name sim status", phones)
run("former", "former-plan", "--keep", "same-plan")
assert read("former-plan/numbers.csv") == read("same-plan/numbers.csv") + "".join(
    f"{village},{number},{number},retired\n" for village, number in former if number >= "4000"
)

# Each village loses and gains a tenth, and one joins that has another's published numbers.
later = [span(2200, 4199)] * 50 + [span(52000, 53999)]
merge("later", later, [("0", "0"), ("8000", "8999")], keep="same")

# Half of the villages choose their prefixes, in a first plan and then in place of held ones. There
# a held number is in the way of some, as 472400 is of 4724000.
votes = {f"Pueblo {index}": str(400 + index) for index in range(0, 50, 2)}
merge("voted", [span(2000, 3999)] * 50, [("0", "0"), ("8000", "8999")], chosen=votes)
votes = {f"Pueblo {index}": str(450 + index) for index in range(0, 50, 2)}
merge("revoted", later, [("0", "0"), ("8000", "8999")], keep="voted", chosen=votes)

# Numbers are scattered, so there are no short prefixes, and one digit changes instead.
scattered = [random.Random(seed).sample(span(20000, 89999), 1000) for seed in range(20)]
assert merge("scattered", scattered, [("0", "1"), ("92", "99"), ("90", "90")]) == 5

# One village has every number that isn't reserved.
merge("full", [span(2000, 8999)] * 5, [("0", "1"), ("900", "910"), ("912", "999")])
