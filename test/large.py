#!/usr/bin/env python3
"""Finishes typing a whole year group's papers into the built $PROGRAM, and checks its exports.

The program has no limit on size, so this is about the most that anyone would type: 500 pupils and
60 questions. The wrong key is then corrected and every other question withdrawn, for the longest
list of marks to correct. Then the window is closed without quitting, which must lose nothing, and
nor must quitting the next run after answers.json has been deleted.
"""
import csv
import fcntl
import json
import os
import pty
import random
import re
import struct
import subprocess
import termios
import threading
import time

PUPILS, ALREADY_SAVED, QUESTIONS, MISKEYED = 500, 490, 60, 17

rng = random.Random(1)
truth = [rng.choice("abcd") for _ in range(QUESTIONS)]
key = list(truth)
key[MISKEYED] = "a" if truth[MISKEYED] != "a" else "b"
rows = []
for _ in range(PUPILS):
    skill = rng.random()
    rows.append([right if rng.random() < skill else rng.choice("abcd") for right in truth])

os.mkdir("year")
with open("year/answers.json", "w") as file:
    pupils = [{"name": f"P{n}", "answers": rows[n]} for n in range(ALREADY_SAVED)]
    json.dump({"questions": [{"key": letter} for letter in key], "pupils": pupils}, file)


def open_year():
    keyboard, terminal = pty.openpty()
    fcntl.ioctl(terminal, termios.TIOCSWINSZ, struct.pack("4H", 24, 80, 0, 0))
    program = subprocess.Popen(
        [os.environ["PROGRAM"], "year"],
        stdin=terminal,
        stdout=terminal,
        start_new_session=True,
        preexec_fn=lambda: fcntl.ioctl(0, termios.TIOCSCTTY, 0),
    )
    os.close(terminal)
    return keyboard, program


def read_until(text):
    seen = b""
    while text not in seen:
        seen = seen[-100:] + os.read(keyboard, 65536)


def type_text(text):
    data = text.encode()
    while data:
        data = data[os.write(keyboard, data):]


def check_catch_up(marks, out_of):
    under_half = [(n, mark) for n, mark in enumerate(marks) if mark < out_of / 2]
    cut = sorted(mark for _, mark in under_half)[8]
    lines = [f"{n + 1} P{n} {mark}/{out_of}" for n, mark in under_half if mark < cut]
    lines.append(f"{len(under_half) - len(lines)} more pupils are under half marks.")
    with open("year/review.txt") as file:
        section = file.read().split("Catch-up group\n--------------\n")[1].split("\n\n")[0]
    assert [" ".join(line.split()) for line in section.splitlines()] == lines


keyboard, program = open_year()
read_until(b"Key")
started = time.monotonic()
keys = "".join(f"P{n}\r{''.join(rows[n])}\r" for n in range(ALREADY_SAVED, PUPILS))
threading.Thread(target=type_text, args=(keys + "\x05",), daemon=True).start()
read_until(b"review.txt")
print(f"{(time.monotonic() - started) / len(keys) * 1000:.2f} ms for each key")

with open("year/review.txt") as file:
    review = file.read()
assert set(re.findall(r"^Q(\d+) Check the key", review, re.M)) == {str(MISKEYED + 1)}
marks = [int(mark) for mark in re.findall(rf"^ *\d+  P\d+ +(\d+)/{QUESTIONS} ", review, re.M)]
assert marks == [sum(given == right for given, right in zip(row, key)) for row in rows]
check_catch_up(marks, QUESTIONS)

RIGHT, HOME, END, DOWN = "\x1b[C", "\x1b[H", "\x1b[F", "\x1b[B"
rulings = "".join(
    RIGHT + (f"\x0b{truth[at]}" if at == MISKEYED else "\x17") for at in range(QUESTIONS)
)
threading.Thread(target=type_text, args=(rulings + "\x0c",), daemon=True).start()
read_until(f"out of 1, not {QUESTIONS}.".encode())
started = time.monotonic()
type_text(DOWN * 50 + END + "\x05")
read_until(b"marks.csv")
print(f"{(time.monotonic() - started) / 52 * 1000:.2f} ms for each key in the list")

now = [int(row[MISKEYED] == truth[MISKEYED]) for row in rows]
entries = []
for n, row in enumerate(rows):
    gains = [(now[n] if at == MISKEYED else 0) - (row[at] == key[at]) for at in range(QUESTIONS)]
    shifts = ", ".join(f"Q{at + 1} {gain:+}" for at, gain in enumerate(gains) if gain)
    entries.append(f"{n + 1} P{n} {marks[n]}/{QUESTIONS} to {now[n]}/1 {shifts}")
with open("year/review.txt") as file:
    listed = file.read().split(f"not {QUESTIONS}.\n")[1].split("\n\n")[0]
assert listed.split() == " ".join(entries).split()
check_catch_up(now, 1)
with open("year/marks.csv", newline="", encoding="utf-8") as file:
    assert file.read(1) == "\ufeff"
    assert list(csv.reader(file))[1:] == [
        [str(cell) for cell in (n + 1, f"P{n}", mark, 1, mark * 100, 1 if mark else 1 + sum(now))]
        for n, mark in enumerate(now)
    ]

type_text("\x1b")
read_until(b"Strongest")
type_text(HOME + "Last\rs")
read_until(b"from A to E")
os.close(keyboard)
program.wait(30)
with open("year/answers.json") as file:
    saved = json.load(file)
assert [question["key"] for question in saved["questions"]] == truth
assert saved["questions"][MISKEYED]["corrected_from"] == key[MISKEYED]
assert [pupil["answers"] for pupil in saved["pupils"][:-1]] == rows
assert saved["pupils"][-1]["name"] == "Last"

LEAVES_SCREEN = b"\x1b[?1049l"
keyboard, program = open_year()
read_until(b"Last")
os.remove("year/answers.json")
type_text("\x11")
read_until(LEAVES_SCREEN)
assert program.wait(30) == 0
with open("year/answers.json") as file:
    assert json.load(file) == saved
