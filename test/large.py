#!/usr/bin/env python3
"""Merges networks far larger than any valley's, and checks what's saved against the input."""
import csv
import os
import random
import re
import shutil
import subprocess
from dataclasses import dataclass

PROGRAM = os.environ["PROGRAM"]
RESERVED = [("0", "0"), ("8000", "8999")]


def run(*arguments, exit_code=0):
    done = subprocess.run([PROGRAM, *arguments], capture_output=True, text=True)
    assert done.returncode == exit_code, done.stderr[:1000]
    return done.stderr


def write(path, header, rows):
    with open(path, "w", newline="") as file:
        csv.writer(file).writerows([header.split(), *rows])


def read(path):
    with open(path, encoding="utf-8") as file:
        return file.read()


def read_rows(path):
    with open(path, newline="") as file:
        return list(csv.DictReader(file))


def span(first, last):
    return [str(number) for number in range(first, last + 1)]


@dataclass
class Lists:
    """An input folder. Here and in a Plan, a line is a pair of a village and an old number."""

    folder: str
    routes: dict  # each line's pairs of a condition and a destination
    reserved: list


@dataclass
class Plan:
    """An output folder, as its exchange.csv gives it."""

    folder: str
    routes: dict
    numbers: dict  # each line's new number


def write_lists(folder, numbers_by_village, reserved=RESERVED):
    """The first number of a village is a group, and the rest are phones."""
    rng = random.Random(1)
    phones, groups, services, forwards, routes = [], [], [], [], {}
    for index, (group, *numbers) in enumerate(numbers_by_village):
        village = f"Pueblo {index}"
        members = rng.sample(numbers, 5)
        groups.append([village, group, "Clínica", " ".join(members)])
        services.append([village, "911", "Emergencias", "yes", group])
        routes[village, group] = [("dialed", member) for member in members]
        routes[village, "911"] = [("dialed", group)]
        for number in numbers:
            sim, to = str(len(phones)), rng.choice(numbers)
            phones.append([village, number, f"Persona {sim}", sim])
            forwards.append([village, number, "busy", to])
            routes[village, number] = [("dialed", f"sim:{sim}"), ("busy", to)]

    os.mkdir(folder)
    write(f"{folder}/subscribers.csv", "village number name sim", phones)
    write(f"{folder}/groups.csv", "village number name members", groups)
    write(f"{folder}/services.csv", "village code name emergency to", services)
    write(f"{folder}/forwards.csv", "village from when to", forwards)
    write(f"{folder}/reserved.csv", "first last purpose", [[*ends, ""] for ends in reserved])
    return Lists(folder, routes, reserved)


def read_plan(folder):
    routes, numbers = {}, {}
    for row in read_rows(f"{folder}/exchange.csv"):
        line = row["village"], row["old_number"]
        routes.setdefault(line, []).append((row["when"], row["to"]))
        numbers[line] = row["number"]
    return Plan(folder, routes, numbers)


def published(folder):
    return read_rows(f"{folder}/numbers.csv")


def active_numbers(folder):
    active = [row for row in published(folder) if row["status"] == "active"]
    return {(row["village"], row["old_number"]): row["number"] for row in active}


def merge(lists, earlier=None, chosen={}):
    folder = f"{lists.folder}-plan"
    options = [f"--prefix={village}={prefix}" for village, prefix in chosen.items()]
    run(lists.folder, folder, *options, *(["--keep", earlier.folder] if earlier else []))
    return read_plan(folder)


def check_routes(lists, plan):
    assert plan.routes == {
        (village, was): [(when, to if ":" in to else plan.numbers[village, to]) for when, to in old]
        for (village, was), old in lists.routes.items()
    }, "a route changed"


def check_numbers(lists, plan, held):
    dialable = sorted(["911", *(now for (_, was), now in plan.numbers.items() if was != "911")])
    assert not any(b.startswith(a) for a, b in zip(dialable, dialable[1:])), "numbers clash"
    old = {was for _, was in lists.routes}
    for (village, was), now in plan.numbers.items():
        is_unused = now not in old or (village, was) in held
        assert now == was or (was != "911" and is_unused), f"{was} became {now}"
        assert not any(first <= now[: len(first)] <= last for first, last in lists.reserved), now


def check_choices(plan, held, chosen):
    held_numbers = {now for line, now in plan.numbers.items() if line in held}
    for (village, was), now in plan.numbers.items():
        if now == was or (village, was) in held:
            continue
        if village in chosen:
            wanted = chosen[village] + was
            is_blocked = any(wanted[:size] in held_numbers for size in range(len(wanted)))
            assert (now == wanted) != is_blocked, f"{village}'s {was} became {now}"
        else:
            assert not now.startswith(tuple(chosen.values())), f"{now} was set aside"


def check_held(plan, earlier, held):
    rows = published(earlier.folder)
    past = {row[column] for row in rows for column in ["old_number", "number"]}
    for (village, was), now in plan.numbers.items():
        if (village, was) in held:
            assert now == held[village, was], f"{village}'s {was} wasn't held"
        else:
            assert now == was or now not in past, f"{now} was given out again"

    assert [row for row in published(plan.folder) if row["status"] == "retired"] == [
        {**row, "status": "retired"}
        for row in rows
        if row["status"] == "retired" or (row["village"], row["old_number"]) not in plan.numbers
    ], "a retired row was lost"


def check_pages(plan):
    """The pages have to be whole too."""
    folder, new = plan.folder, plan.numbers
    directories = {}
    for (village, _), now in new.items():
        directories.setdefault(f"directory-{village.lower().replace(' ', '-')}.txt", []).append(now)
    assert set(os.listdir(folder)) == {"exchange.csv", "numbers.csv", "shortcuts.txt", *directories}
    for name, numbers in directories.items():
        listed = re.findall(r"  (\d+)(?:  \(antes \d+\))?\n", read(f"{folder}/{name}"))
        assert sorted(listed) == sorted(numbers), f"{name} isn't whole"

    listed = re.findall(r"(?m)^(\d+) +(\d+) .*\n", read(f"{folder}/shortcuts.txt"))
    changes = [(was, now) for (_, was), now in new.items() if was != now]
    assert sorted(listed) == sorted(changes), "shortcuts.txt isn't whole"

    listed = re.findall(r"(?m)^(.*),(\d+),(\d+),active\n", read(f"{folder}/numbers.csv"))
    assert sorted(listed) == sorted((*line, now) for line, now in new.items()), "numbers.csv"


def check(lists, plan, earlier=None, chosen={}):
    held = active_numbers(earlier.folder) if earlier else {}
    check_routes(lists, plan)
    check_numbers(lists, plan, held)
    check_choices(plan, held, chosen)
    if earlier:
        check_held(plan, earlier, held)
    check_pages(plan)


def test_first_plan(lists, first):
    check(lists, first)
    assert max(map(len, first.numbers.values())) == 6


def test_unchanged_rerun(lists, first):
    run(lists.folder, "again", "--keep", first.folder)
    for file in os.listdir(first.folder):
        assert read(f"again/{file}") == read(f"{first.folder}/{file}"), f"{file} changed"


def test_lost_rows(lists, first):
    """A numbers.csv that has lost all of its rows is refused, and each number is named once."""
    lost = sorted({row["number"] for row in published(first.folder)})
    shutil.copytree(first.folder, "emptied")
    write("emptied/numbers.csv", "village old_number number status", [])
    errors = run(lists.folder, "refused", "--keep", "emptied", exit_code=1)
    assert [line.split()[1] for line in errors.splitlines()] == lost
    assert not os.path.exists("refused")


def test_former_numbers(lists, first):
    """Half of these former numbers are in service again, and each of the others gains a row."""
    former = [(f"Pueblo {index}", number) for number in span(3000, 4999) for index in range(50)]
    shutil.copytree(lists.folder, "former")
    phones = [f"{line},".split(",") for line in read("former/subscribers.csv").splitlines()[1:]]
    phones += [[*line, "", "", "former"] for line in former]
    write("former/subscribers.csv", "village number name sim status", phones)
    run("former", "former-plan", "--keep", first.folder)
    assert read("former-plan/numbers.csv") == read(f"{first.folder}/numbers.csv") + "".join(
        f"{village},{number},{number},retired\n" for village, number in former if number >= "4000"
    )


def later_numbers():
    """Each village loses and gains a tenth, and one joins that has another's published numbers."""
    return [span(2200, 4199)] * 50 + [span(52000, 53999)]


def test_later_plan(first):
    lists = write_lists("later", later_numbers())
    check(lists, merge(lists, first), first)


def test_choices(numbers_by_village):
    """Half of the villages choose prefixes, in a first plan and then in place of held ones."""
    lists = write_lists("voted", numbers_by_village)
    chosen = {f"Pueblo {index}": str(400 + index) for index in range(0, 50, 2)}
    voted = merge(lists, chosen=chosen)
    check(lists, voted, chosen=chosen)

    # A held number is in the way of some, as 472400 is of 4724000.
    lists = write_lists("revoted", later_numbers())
    chosen = {f"Pueblo {index}": str(450 + index) for index in range(0, 50, 2)}
    check(lists, merge(lists, voted, chosen), voted, chosen)


def test_scattered_numbers():
    """There are no short prefixes, so one digit changes instead."""
    scattered = [random.Random(seed).sample(span(20000, 89999), 1000) for seed in range(20)]
    lists = write_lists("scattered", scattered, [("0", "1"), ("92", "99"), ("90", "90")])
    plan = merge(lists)
    check(lists, plan)
    assert max(map(len, plan.numbers.values())) == 5


def test_full_plan():
    """One village has every number that isn't reserved."""
    reserved = [("0", "1"), ("900", "910"), ("912", "999")]
    lists = write_lists("full", [span(2000, 8999)] * 5, reserved)
    check(lists, merge(lists))


def main():
    # Every village counts up from the same number, so nearly all have to change.
    same = [span(2000, 3999)] * 50
    lists = write_lists("same", same)
    first = merge(lists)
    test_first_plan(lists, first)
    test_unchanged_rerun(lists, first)
    test_lost_rows(lists, first)
    test_former_numbers(lists, first)
    test_later_plan(first)
    test_choices(same)
    test_scattered_numbers()
    test_full_plan()


main()
