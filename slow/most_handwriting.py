#!/usr/bin/env python3
"""Drafts the largest application that the quotas allow, which is too slow for the gate.

After `stet build`, run: PROGRAM=$PWD/tmp/main PORT=7000 slow/most_handwriting.py
"""
import os
import sys
import tempfile
import time
from pathlib import Path

sys.path.append(str(Path(__file__).resolve().parent.parent / "test"))
from client import Client, Server
from quotas import (
    FACTS, LINE_SIZE, LIST_SIZE, MENTIONS, PASSAGES, QUESTIONS, VALUE_SIZE, WORD_LIMIT,
)

CHAIN = PASSAGES // QUESTIONS
MOST_THAT_FIT = 28  # of these questions, in a release of 64 MiB


def longest(command, seed):
    mentions = " ".join(f"{{{(seed * MENTIONS + each) % FACTS}}}" for each in range(MENTIONS))
    return f"{command} {mentions} ".ljust(LINE_SIZE, "w")


def timed(writer, command, ending="OK "):
    began = time.monotonic()
    lines = writer.send(command, ending)
    size = sum(map(len, lines)) / 1e6
    print(f"{command[:12]}: {size:.0f} MB in {time.monotonic() - began:.1f} s", flush=True)
    return lines


def topics(number):
    return [f"p{number * CHAIN - 1}"] + [str(topic) for topic in range(LIST_SIZE - 1)]


def fill(writer):
    """Each answer has a chain of passages for one topic, and a text for each of the others."""
    for fact in range(FACTS):
        writer.send(f"FACT {fact} 9999-12-31 {'v' * VALUE_SIZE}")

    for passage in range(PASSAGES):
        writer.send(longest(f"LONG {passage} p{passage}", passage))
        if passage % CHAIN > 0:
            writer.send(f"NEEDS {passage} {passage - 1}")

    writer.send("NEW largest")
    for number in range(1, QUESTIONS + 1):
        question = f"QUESTION {number} {WORD_LIMIT} {','.join(topics(number))} "
        writer.send(question.ljust(LINE_SIZE, "?"))
        for topic in topics(number)[1:]:
            writer.send(longest(f"WRITE {number} {topic}", number + int(topic)))


def answers(lines):
    return [line for line in lines if line.startswith("ANSWER ")]


with tempfile.TemporaryDirectory() as folder:
    os.chdir(folder)
    with Server() as server:
        ann = Client()
        fill(ann)
        timed(ann, "ERASE 1 0")
        timed(ann, longest("WRITE 1 0", 0))
        timed(ann, f"QUESTION 1 9999 {','.join(reversed(topics(1)))} Well?")
        source = timed(ann, "QUESTIONS")
        assert len(source) == QUESTIONS * LIST_SIZE + 1
        timed(ann, "COPY largest whole")
        ann.send("OPEN largest")
        timed(ann, "DRAFT")
        timed(ann, "REVIEW", "ASK ready")
        timed(ann, "RELEASE", "ERR full")
        ann.send("TEXT", "ERR order")

        for number in range(MOST_THAT_FIT + 1, QUESTIONS + 1):
            ann.send(f"DROP {number}")
        review = timed(ann, "REVIEW", "ASK ready")
        released = timed(ann, "RELEASE")
        assert released[-1].endswith(f"{MOST_THAT_FIT} answers, 0 topics uncovered")
        assert answers(released) == answers(review)
        timed(ann, "COPY largest again")
        assert timed(ann, "REVIEW", "ASK ready") == review

        server.crash_and_restart()
        ann = Client()
        ann.send("OPEN largest")
        assert timed(ann, "TEXT") == released
        ann.send("OPEN whole")
        assert timed(ann, "QUESTIONS") == source
