#!/usr/bin/env python3
"""Runs the built program, $PROGRAM, on made-up courses of 900 whose true owners are known."""
import csv
import io
import os
import random
import re
import subprocess
import time

STUDENTS = 900
ABSENT = 40
STRANGERS = 3
CARELESS = 90
WIDTH = 8
ROOMS = ["101", "102", "204", "B12"]
GIVEN = """Ann Anna Ben Bo Carlos Chen Dana David Eve Fatima Grace Hassan Ivan James Jin John Jon
Kate Li Lucas Maria Mei Mohammed Nina Olga Omar Priya Ravi Sara Sarah Tom Wei Yuki Zoe""".split()
FAMILY = """Ali Becker Brown Chen Cohen Davis Garcia Gonzalez Haddad Ivanov Iyer Johnson Jones Kim
Kowalski Lee Li Lopez Martin Miller Muller Nguyen Novak Okafor Park Patel Rossi Sato Silva Singh
Smith Tanaka Taylor Wang Williams Wilson Wu Zhang""".split()


def slip(rng, marks):
    """Each item of `marks` is the digits that are marked in one column."""
    at = rng.randrange(WIDTH - 1)
    before, here, after = marks[:at], marks[at], marks[at + 1:]
    other = rng.choice("0123456789")
    return rng.choice([
        before + [""] + after,
        before + [here + other] + after,
        before + [other] + after,
        before + [after[0], here] + after[1:],
        [""] + marks[:-1],
        marks[1:] + [""],
        before + after + [""],
        [""] * WIDTH,
    ])


def darkness(rng, marked):
    readings = [rng.randint(0, 12) for _ in range(10)]
    if rng.random() < 0.02:
        readings[rng.randrange(10)] = rng.randint(20, 45)  # an erasure
    for digit in marked:
        readings[int(digit)] = rng.randint(60, 100)
    return " ".join(map(str, readings))


def partly_read(rng, name):
    if rng.random() < 0.1:
        return ""
    given, family = name.upper().split()
    text = rng.choice([f"{given} {family}", f"{family} {given}", f"{family} {given[0]}"])
    return "".join(
        rng.choices([letter, "?", rng.choice("AEHNRST")], [83, 15, 2])[0] for letter in text)


def run(roster, sheets, decisions=None, room=None):
    command = [os.environ["PROGRAM"], "roster.csv", "sheets.csv", "--csv"]
    if room:
        command += ["--room", room]
    if decisions:
        with open("decisions.csv", "w", newline="") as file:
            csv.writer(file).writerows([["decision", "sheet", "number"]] + decisions)
        command += ["--decisions", "decisions.csv"]
    with open("roster.csv", "w", newline="") as file:
        csv.writer(file).writerows([["number", "name", "room"]] + roster)
    with open("sheets.csv", "w", newline="") as file:
        digits = [f"digit{at + 1}" for at in range(WIDTH)]
        csv.writer(file).writerows([["sheet", "name", "room"] + digits] + sheets)
    start = time.monotonic()
    output = subprocess.check_output(command)
    print(f"{len(sheets)} sheets took {time.monotonic() - start:.1f} s")
    return list(csv.DictReader(io.StringIO(output.decode())))


def enroll(rng, numbers):
    return [[str(number), f"{rng.choice(GIVEN)} {rng.choice(FAMILY)}", rng.choice(ROOMS)]
            for number in rng.sample(numbers, STUDENTS + STRANGERS)]


def warning_for(held):
    labels = sorted(row["sheet"] for row in held if "nobody" in row["candidates"].split("; "))
    return "unless one of these sheets is theirs: " + ", ".join(labels) if labels else ""


def check_course(seed, numbers, most_held):
    rng = random.Random(seed)
    people = enroll(rng, numbers)
    roster, present = people[:STUDENTS], people[ABSENT:]
    careless = set(rng.sample(range(len(present)), CARELESS))
    sheets, owners = [], {}
    for at, (number, name, room) in enumerate(present):
        marks = slip(rng, list(number)) if at in careless else list(number)
        sat_in = room if rng.random() < 0.97 else rng.choice(ROOMS)
        sheets.append([f"s{at}", partly_read(rng, name), sat_in] + [darkness(rng, m) for m in marks])
        owners[f"s{at}"] = number
    rng.shuffle(sheets)

    rows = run(roster, sheets)
    matched, held, absent = (
        [row for row in rows if row["status"] == status]
        for status in ["matched", "inspect", "absent"])
    print(f"{len(matched)} matched, {len(held)} held, {len(absent)} absent")
    assert sorted(row["sheet"] for row in rows if row["sheet"]) == sorted(owners)
    assert sorted(row["number"] for row in rows if row["number"]) == sorted(s[0] for s in roster)
    assert [row for row in matched if row["number"] != owners[row["sheet"]]] == []
    assert [row for row in absent if row["number"] in owners.values()] == []
    unmatched = [row for row in rows if row["status"] in ["absent", "likely absent"]]
    assert {row["reasons"] for row in unmatched} == {warning_for(held)}
    assert len(held) <= most_held
    missing = {student[0] for student in roster[:ABSENT]}
    noticed = {row["number"] for row in unmatched}
    assert len(missing & noticed) >= ABSENT // 2
    check_finishing(roster, sheets, owners, [row["sheet"] for row in held])
    check_rooms(roster, sheets, rows)


def check_rooms(roster, sheets, whole):
    """Each proctor gets their own part of the whole, though some students sat in the wrong room."""
    for room in ROOMS:
        labels = {sheet[0] for sheet in sheets if sheet[2] == room}
        numbers = {student[0] for student in roster if student[2] == room}
        rows = run(roster, sheets, room=room)
        assert rows == [row for row in whole if row["sheet"] in labels or row["number"] in numbers]

        report = subprocess.check_output(
            [os.environ["PROGRAM"], "roster.csv", "sheets.csv", "--room", room], text=True)
        title, *counts = report.splitlines()[:3]
        assert title == f"Room {room}"
        totals = [sum(map(int, re.findall(r"\d+", line))) for line in counts]
        assert totals == [len(labels), len(numbers)]


def check_finishing(roster, sheets, owners, held):
    """The instructor looks at the held sheets, and then at every sheet and every student."""
    enrolled = {student[0] for student in roster}
    missing = enrolled - set(owners.values())
    truth = {label: ["match", label, number] if number in enrolled else ["set aside", label, ""]
             for label, number in owners.items()}
    everything = list(truth.values()) + [["absent", "", number] for number in sorted(missing)]
    expected = sorted([word.replace("match", "matched"), *cells] for word, *cells in everything)
    for decisions in [[truth[label] for label in held], everything]:
        rows = run(roster, sheets, decisions)
        assert sorted([row["status"], row["sheet"], row["number"]] for row in rows) == expected
        assert [row["reasons"] for row in rows].count("decided by hand") == len(decisions)


def check_empty_sheets():
    """This is the slowest input of its size, since every sheet could be anyone's."""
    rng = random.Random(0)
    roster = enroll(rng, range(10**7, 10**8))[:STUDENTS]
    sheets = [[f"s{at}", "", ""] + ["4 4 4 4 4 4 4 4 4 4"] * WIDTH for at in range(STUDENTS)]
    assert {row["status"] for row in run(roster, sheets)} == {"inspect", "likely absent"}

    # With a decision, the class is worked out twice, to see what's overruled.
    rows = run(roster, sheets, [["match", "s0", roster[0][0]]])
    assert [row["status"] for row in rows] == (
        ["matched"] + ["inspect"] * (STUDENTS - 1) + ["likely absent"] * (STUDENTS - 1))


def check_unexplained_sheets():
    """This has the longest warnings, since everyone is absent and no sheet is explained."""
    rng = random.Random(0)
    roster = enroll(rng, range(10**7, 10**8))[:STUDENTS]
    labels = [f"s{at}" for at in range(STUDENTS)]
    sheets = [[label, "XQXQ QXQX", "999"] + ["4 4 4 4 4 4 4 4 4 4"] * WIDTH for label in labels]
    rows = run(roster, sheets)
    warning = "unless one of these sheets is theirs: " + ", ".join(sorted(labels))
    assert [row["reasons"] for row in rows if row["status"] == "absent"] == [warning] * STUDENTS


check_course(1, range(10**7, 10**8), most_held=20)
# With consecutive numbers, many slips spell a classmate's number.
check_course(2, range(20270000, 20270000 + STUDENTS + STRANGERS), most_held=30)
check_empty_sheets()
check_unexplained_sheets()
