#!/usr/bin/env python3
"""Opens a data folder that was saved when a question had just one handwritten text.

That build made old_data.tar.gz from these commands:

    FACT families 9999-12-31 900
    SHORT van programs Fresh Wheels is our van.
    NEW oak
    QUESTION 2 30 staff Who?
    WRITE 2 staff Two drivers run it.
    QUESTION 2 30 history When?
    NEW ash
    QUESTION 1 30 budget,staff What will it take?
    WRITE 1 budget,staff Two drivers cost $5,000.
    QUESTION 1 30 budget,history What has it cost?
    NEW elm
    QUESTION 1 20 budget,programs,staff What will you do?
    WRITE 1 budget We feed {families}.
    QUESTION 2 9 need Why?
    REVIEW
    RELEASE
    NEW fir
    QUESTION 1 20 budget,programs,staff What will you do?
    WRITE 1 budget We feed {families}.
    QUESTION 2 9 need Why?
"""
import subprocess
from pathlib import Path

from client import Client, Server

# What that build showed for elm and fir, though its CITES line began FACT.
DRAFT = [
    "QUESTION 1 20 budget,programs,staff What will you do?",
    "ANSWER 1 Fresh Wheels is our van. We feed 900.",
    "USES 1 van/short handwritten",
    "WORDS 1 8 of 20",
    "UNCOVERED 1 staff",
    "QUESTION 2 9 need Why?",
    "WORDS 2 0 of 9",
    "UNCOVERED 2 need",
    "CITES families 9999-12-31 900",
]
RELEASE = [line for line in DRAFT if not line.startswith("USES ")]


def answer_after(writer, *commands):
    for command in commands:
        writer.send(command)
    return writer.send("DRAFT")[1]


def reads_as_before(writer):
    writer.send("OPEN elm")
    assert writer.send("TEXT") == RELEASE + ["OK released 2027-01-08: 2 answers, 2 topics uncovered"]
    writer.send("OPEN fir")
    assert writer.send("DRAFT") == DRAFT + ["OK draft: 2 answers, 2 topics uncovered"]


def copies_read_the_same(writer):
    for original in ("elm", "fir"):
        writer.send(f"COPY {original} {original}-again")
        assert writer.send("DRAFT")[:-1] == DRAFT
        writer.send("TEXT", "ERR order")


def stranded_text_is_not_copied(writer):
    for original, number in (("oak", 2), ("ash", 1)):
        lack = f"question {number} has no topic staff"
        writer.send(f"COPY {original} pine", f"ERR missing {original} can't be copied, since {lack}")
        writer.send("OPEN pine", "ERR missing")


def stranded_text_comes_last(writer):
    began = "We began in 1990."
    assert answer_after(writer, "OPEN oak") == "ANSWER 2 Two drivers run it."
    assert answer_after(writer, f"WRITE 2 history {began}") == f"ANSWER 2 {began} Two drivers run it."
    assert answer_after(writer, "ERASE 2 staff") == f"ANSWER 2 {began}"

    # This one still has the question's first topic, but has lost its other.
    both = answer_after(writer, "OPEN ash", f"WRITE 1 history {began}")
    assert both == f"ANSWER 1 {began} Two drivers cost $5,000."
    writer.send("WRITE 1 budget Not much.", "ERR used")
    writer.send("QUESTION 1 40 budget,history What has it cost?", "ERR used")
    both = answer_after(writer, "QUESTION 1 40 budget,history,staff What has it cost?")
    assert both == f"ANSWER 1 Two drivers cost $5,000. {began}"


subprocess.run(["tar", "-xzf", Path(__file__).with_name("old_data.tar.gz")], check=True)
with Server() as server:
    ann = Client()
    reads_as_before(ann)
    copies_read_the_same(ann)
    stranded_text_is_not_copied(ann)
    stranded_text_comes_last(ann)
    ann.send("COPY ash pine")

    server.crash_and_restart()
    ann = Client()
    reads_as_before(ann)
    assert answer_after(ann, "OPEN oak") == "ANSWER 2 We began in 1990."

    ann.send("OPEN oak")
    assert answer_after(ann, "PIN 2 van") == "ANSWER 2 Fresh Wheels is our van. We began in 1990."

    ann.send("OPEN fir")
    ann.send("REVIEW", "ASK ready")
    assert ann.send("RELEASE")[:-1] == RELEASE
