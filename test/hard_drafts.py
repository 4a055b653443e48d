#!/usr/bin/env python3
"""Checks that drafts whose search is cut short stay as they are. It needs PROGRAM and PORT.

Such a draft depends on the order in which the search tries its moves and on how it counts its
steps, so making the search faster mustn't change either.
"""
import hashlib
import shutil

from client import Client, Server

# Passages, topics, questions, whether there's handwriting, the topics left uncovered, and the start
# of the whole reply's SHA-256.
CASES = [
    (60, 15, 24, False, 29, "252c9f591e32feac"),
    (200, 40, 20, False, 12, "ac2f27c617d26ca5"),
    (200, 40, 20, True, 8, "954ef43bcbbe89ef"),
    (1000, 150, 50, False, 59, "e911e68b2927ed66"),
    (1000, 150, 50, True, 51, "b72c1a89a9e194ff"),
]


def enter_library(writer, passages, topics):
    for at in range(passages):
        own = ",".join(dict.fromkeys(f"t{each % topics}" for each in (at, 7 * at + 3)))
        words = 20 + 13 * at % 35
        writer.send(f"SHORT p{at} {own} {'w ' * words}")
        writer.send(f"LONG p{at} {own} {'w ' * 3 * words}")
        if at > 1 and at % 3 != 0:
            writer.send(f"NEEDS p{at} p{at // 2}" + (f",p{at // 3}" if at % 2 == 0 else ""))


def enter_application(writer, questions, topics, has_handwriting):
    writer.send("NEW a")
    for number in range(1, questions + 1):
        own = [f"t{(3 * number + each) % topics}" for each in range(3)]
        writer.send(f"QUESTION {number} {40 + 17 * number % 100} {','.join(own)} Why?")
        if has_handwriting and number % 2 == 1:
            writer.send(f"WRITE {number} {own[0]} Mine.")


for case in CASES:
    passages, topics, questions, has_handwriting, uncovered, digest = case
    with Server():
        ann = Client()
        enter_library(ann, passages, topics)
        enter_application(ann, questions, topics, has_handwriting)
        draft = ann.send("DRAFT")
    shutil.rmtree("data")

    assert draft[-2].startswith("NOTE "), case
    assert draft[-1] == f"OK draft: {questions} answers, {uncovered} topics uncovered", case
    reply = "".join(f"{line}\n" for line in draft)
    assert hashlib.sha256(reply.encode()).hexdigest().startswith(digest), case
