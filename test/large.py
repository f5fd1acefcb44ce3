#!/usr/bin/env python3
"""Runs a whole year group's papers through the built $PROGRAM.

The program has no limit on size, so this is about the most that anyone would type: 500 pupils and
60 questions. main lists the checks. Each goes on from where the one before it left the program.
"""
import csv
import fcntl
import json
import os
import pty
import random
import re
import struct
import subprocess
import termios
import threading
import time

PUPILS, ALREADY_SAVED, QUESTIONS, MISKEYED = 500, 490, 60, 17
ANSWERS, REVIEW, MARKS = "year/answers.json", "year/review.txt", "year/marks.csv"

ENTER, ESC, RIGHT, DOWN, HOME, END = "\r", "\x1b", "\x1b[C", "\x1b[B", "\x1b[H", "\x1b[F"
CTRL_E, CTRL_K, CTRL_L, CTRL_Q, CTRL_W = "\x05", "\x0b", "\x0c", "\x11", "\x17"
LEAVES_SCREEN = "\x1b[?1049l"


class Year:
    """Made-up papers, whose key is wrong for one question."""

    def __init__(self):
        rng = random.Random(1)
        self.truth = [rng.choice("abcd") for _ in range(QUESTIONS)]
        self.key = list(self.truth)
        self.key[MISKEYED] = "a" if self.truth[MISKEYED] != "a" else "b"
        self.rows = []
        for _ in range(PUPILS):
            skill = rng.random()
            self.rows.append(
                [right if rng.random() < skill else rng.choice("abcd") for right in self.truth]
            )

    def save_first_rows(self):
        os.mkdir("year")
        questions = [{"key": letter} for letter in self.key]
        pupils = [{"name": f"P{n}", "answers": self.rows[n]} for n in range(ALREADY_SAVED)]
        with open(ANSWERS, "w") as file:
            json.dump({"questions": questions, "pupils": pupils}, file)

    def marks_before_rulings(self):
        return [sum(given == right for given, right in zip(row, self.key)) for row in self.rows]

    def marks_after_rulings(self):
        """Only the corrected question counts then."""
        return [int(row[MISKEYED] == self.truth[MISKEYED]) for row in self.rows]


class Window:
    """A run of the program, on a terminal of its own."""

    def __init__(self):
        self.keyboard, terminal = pty.openpty()
        fcntl.ioctl(terminal, termios.TIOCSWINSZ, struct.pack("4H", 24, 80, 0, 0))
        self.program = subprocess.Popen(
            [os.environ["PROGRAM"], "year"],
            stdin=terminal,
            stdout=terminal,
            start_new_session=True,
            preexec_fn=lambda: fcntl.ioctl(0, termios.TIOCSCTTY, 0),
        )
        os.close(terminal)

    def wait_for(self, text):
        seen = b""
        while text.encode() not in seen:
            seen = seen[-100:] + os.read(self.keyboard, 65536)

    def press(self, keys, until):
        # The program stops taking keys if nobody reads what it draws, so another thread types them.
        threading.Thread(target=self._write, args=(keys.encode(),), daemon=True).start()
        self.wait_for(until)

    def _write(self, data):
        while data:
            data = data[os.write(self.keyboard, data):]

    def close(self):
        os.close(self.keyboard)
        self.program.wait(30)


def read(path):
    with open(path, newline="", encoding="utf-8") as file:
        return file.read()


def review_section(after):
    return read(REVIEW).split(after)[1].split("\n\n")[0]


def type_last_rows_and_export(window, year):
    keys = "".join(
        f"P{n}{ENTER}{''.join(year.rows[n])}{ENTER}" for n in range(ALREADY_SAVED, PUPILS)
    )
    started = time.monotonic()
    window.press(keys + CTRL_E, until="review.txt")
    print(f"{(time.monotonic() - started) / len(keys) * 1000:.2f} ms for each key")


def check_flags_and_marks(year):
    review = read(REVIEW)
    assert set(re.findall(r"^Q(\d+) Check the key", review, re.M)) == {str(MISKEYED + 1)}
    marks = re.findall(rf"^ *\d+  P\d+ +(\d+)/{QUESTIONS} ", review, re.M)
    assert [int(mark) for mark in marks] == year.marks_before_rulings()


def check_catch_up(marks, out_of):
    under_half = [(n, mark) for n, mark in enumerate(marks) if mark < out_of / 2]
    cut = sorted(mark for _, mark in under_half)[8]
    lines = [f"{n + 1} P{n} {mark}/{out_of}" for n, mark in under_half if mark < cut]
    lines.append(f"{len(under_half) - len(lines)} more pupils are under half marks.")
    section = review_section("Catch-up group\n--------------\n")
    assert [" ".join(line.split()) for line in section.splitlines()] == lines


def make_rulings_and_export(window, year):
    """Corrects the wrong key and withdraws the rest, for the longest list of marks to correct."""
    rulings = "".join(
        RIGHT + (CTRL_K + year.truth[at] if at == MISKEYED else CTRL_W) for at in range(QUESTIONS)
    )
    window.press(rulings + CTRL_L, until=f"out of 1, not {QUESTIONS}.")
    started = time.monotonic()
    window.press(DOWN * 50 + END + CTRL_E, until="marks.csv")
    print(f"{(time.monotonic() - started) / 52 * 1000:.2f} ms for each key in the list")
    window.press(ESC, until="Strongest")


def check_marks_to_correct(year):
    before, now = year.marks_before_rulings(), year.marks_after_rulings()
    entries = []
    for n, row in enumerate(year.rows):
        gains = [
            (now[n] if at == MISKEYED else 0) - (row[at] == year.key[at]) for at in range(QUESTIONS)
        ]
        shifts = ", ".join(f"Q{at + 1} {gain:+}" for at, gain in enumerate(gains) if gain)
        entries.append(f"{n + 1} P{n} {before[n]}/{QUESTIONS} to {now[n]}/1 {shifts}")
    assert review_section(f"not {QUESTIONS}.\n").split() == " ".join(entries).split()


def check_mark_list(year):
    now, text = year.marks_after_rulings(), read(MARKS)
    assert text[0] == "\ufeff"
    assert list(csv.reader(text.splitlines()))[1:] == [
        [str(cell) for cell in (n + 1, f"P{n}", mark, 1, mark * 100, 1 if mark else 1 + sum(now))]
        for n, mark in enumerate(now)
    ]


def check_closing_the_window_loses_nothing(window, year):
    # The s is refused, and that warning shows that the name before it has been read.
    window.press(f"{HOME}Last{ENTER}s", until="from A to E")
    window.close()
    saved = json.loads(read(ANSWERS))
    assert [question["key"] for question in saved["questions"]] == year.truth
    assert saved["questions"][MISKEYED]["corrected_from"] == year.key[MISKEYED]
    assert [pupil["answers"] for pupil in saved["pupils"][:-1]] == year.rows
    assert saved["pupils"][-1]["name"] == "Last"


def check_quitting_restores_a_deleted_file():
    saved = json.loads(read(ANSWERS))
    window = Window()
    window.wait_for("Last")
    os.remove(ANSWERS)
    window.press(CTRL_Q, until=LEAVES_SCREEN)
    assert window.program.wait(30) == 0
    assert json.loads(read(ANSWERS)) == saved


def main():
    year = Year()
    year.save_first_rows()
    window = Window()
    window.wait_for("Key")

    type_last_rows_and_export(window, year)
    check_flags_and_marks(year)
    check_catch_up(year.marks_before_rulings(), out_of=QUESTIONS)

    make_rulings_and_export(window, year)
    check_marks_to_correct(year)
    check_catch_up(year.marks_after_rulings(), out_of=1)
    check_mark_list(year)

    check_closing_the_window_loses_nothing(window, year)
    check_quitting_restores_a_deleted_file()


if __name__ == "__main__":
    main()
