#!/usr/bin/env python3
"""Runs the built server at its quotas, over real sockets. It needs PROGRAM and PORT.

The steps share one server and have to run in order, since each starts from what the last one left.
Each says what it needs of that, and what it leaves for the others.
"""
import random
import time
from concurrent.futures import ThreadPoolExecutor

from client import Client, Server
from quotas import (
    APPLICATIONS, CHOICES, FACTS, LINE_SIZE, LIST_SIZE, MENTIONS, PASSAGES, QUESTIONS, VALUE_SIZE,
    WORD_LIMIT,
)


class Writer(Client):
    def start(self, name, questions, line_size=0):
        """Takes (limit, topics) pairs, and pads each question's line to the size."""
        self.send(f"NEW {name}")
        for number, (limit, topics) in enumerate(questions, 1):
            self.send(f"QUESTION {number} {limit} {commas(topics)} Well?".ljust(line_size, "?"))

    def release(self, name, questions, is_cut_short=False):
        """Returns the released text, after checking it against the review and the limits."""
        self.start(name, questions, LINE_SIZE)

        began = time.monotonic()
        review = self.send("REVIEW", "ASK ready")
        released = self.send("RELEASE")
        print(f"{name}: {released[-1]}, in {time.monotonic() - began:.1f} s")

        assert review[-2].startswith("NOTE ") == is_cut_short
        answers = [line for line in released if line.startswith("ANSWER ")]
        assert answers == [line for line in review if line.startswith("ANSWER ")]
        for answer in answers:
            _, number, *words = answer.split()
            assert len(words) <= questions[int(number) - 1][0]
        return released

    def choose(self, name, questions, choices):
        """Returns a draft's lines, after checking that it places or names each pin."""
        self.start(name, questions)
        for choice in choices:
            self.send(choice)

        began = time.monotonic()
        draft = self.send("DRAFT")
        unplaced = {tuple(words[1:3]) for words in fields(draft, "UNPLACED")}
        print(f"{name}: {len(unplaced)} pins unplaced, in {time.monotonic() - began:.1f} s")

        uses = fields(draft, "USES")
        placed = {(words[1], each.split("/")[0]) for words in uses for each in words[2:]}
        assert unplaced == {tuple(words[1:]) for words in fields(choices, "PIN")} - placed
        assert all(int(words[2]) <= int(words[4]) for words in fields(draft, "WORDS"))
        return draft


def fields(lines, keyword):
    return [line.split() for line in lines if line.startswith(f"{keyword} ")]


def commas(numbers):
    return ",".join(map(str, numbers))


def longest_text(writer):
    """Every passage is as long as can be, and the application uses them all.

    Needs an empty server. Leaves it full of facts and passages, which are named by number from 0,
    with `longest` and `all-pinned` released.
    """
    for fact in range(FACTS):
        writer.send(f"FACT {fact} 9999-12-31 {'v' * VALUE_SIZE}")
    writer.send("FACT more 9999-12-31 1", "ERR full")

    for passage in range(PASSAGES):
        text = " ".join(f"{{{(passage * 2 + each) % FACTS}}}" for each in range(MENTIONS))
        for length in ("LONG", "SHORT"):
            writer.send(f"{length} {passage} {passage} {text} ".ljust(LINE_SIZE, "w"))
    writer.send("SHORT more topic Text.", "ERR full")

    topics = [range(first, first + LIST_SIZE) for first in range(0, PASSAGES, LIST_SIZE)]
    released = writer.release("longest", [(WORD_LIMIT, each) for each in topics])
    assert released[-1].endswith("50 answers, 0 topics uncovered")

    pins = [f"PIN {QUESTIONS - each // LIST_SIZE} {each}" for each in range(PASSAGES)]
    draft = writer.choose("all-pinned", [(WORD_LIMIT, each) for each in topics], pins)
    assert not fields(draft, "UNPLACED")
    writer.send("REVIEW", "ASK ready")
    writer.send("RELEASE")

    source = writer.send("QUESTIONS")
    writer.send("COPY all-pinned again")
    assert writer.send("QUESTIONS") == source and writer.send("DRAFT") == draft
    writer.send("DISCARD again")
    return released


def hardest_search(writer):
    """Every passage suits every question, and then they all depend on one another.

    Needs passages that have no introductions, and replaces their texts with ones that mention no
    fact. Leaves each needing the twenty before it, and `overpinned` and `tangled-pins` unreleased.
    """
    rng = random.Random(1)
    for passage in range(PASSAGES):
        for length, words in (("LONG", 3000), ("SHORT", rng.randint(1, 600))):
            topics = commas(rng.sample(range(60), LIST_SIZE))
            writer.send(f"{length} {passage} {topics} {'word ' * words}")

    questions = [
        (rng.randint(1, WORD_LIMIT), rng.sample(range(60), LIST_SIZE)) for _ in range(QUESTIONS)
    ]
    assert writer.release("crowded", questions)[-1].endswith(" 0 topics uncovered")

    writer.choose("no-room", [(1, range(LIST_SIZE))], [])
    assert len(writer.send("SPARE 1")) > 2 * PASSAGES - 10

    pins = [f"PIN {each * QUESTIONS // PASSAGES + 1} {each}" for each in range(PASSAGES)]
    assert fields(writer.choose("overpinned", questions, pins), "UNPLACED")
    writer.send("REVIEW", "ASK pin")

    for passage in range(PASSAGES):
        writer.send(f"NEEDS {passage} {commas(range(max(passage - LIST_SIZE, 0), passage))}")
    writer.send(f"NEEDS 0 {PASSAGES - 1}", "ERR cycle")
    released = writer.release("tangled", questions, is_cut_short=True)
    uncovered = sum(len(line.split(",")) for line in released if line.startswith("UNCOVERED "))
    assert uncovered <= 100, uncovered

    # These fit in order, since each answer has room for its own twenty at their briefest.
    pins = [f"PIN {each // LIST_SIZE + 1} {each}" for each in range(PASSAGES) if each % 4 == 3]
    roomy = [(WORD_LIMIT, topics) for _, topics in questions]
    assert not fields(writer.choose("tangled-pins", roomy, pins), "UNPLACED")

    written = [
        f"WRITE {number} {commas(topics[::2])} Mine."
        for number, (_, topics) in enumerate(questions, 1)
    ]
    draft = writer.choose("tangled-handwriting", questions, written)
    assert sum(len(words[2].split(",")) for words in fields(draft, "UNCOVERED")) <= 100


def deepest_chain(writer):
    """One topic takes a passage that needs all the others before it.

    Needs the introductions from hardest_search. Leaves each passage with one word and a topic of
    its own, and `deepest` released.
    """
    for passage in range(PASSAGES):
        for length in ("LONG", "SHORT"):
            writer.send(f"{length} {passage} {passage} {length}-{passage}")

    released = writer.release("deepest", [(WORD_LIMIT, [PASSAGES - 1])])
    assert released[1].split()[2:] == [f"LONG-{passage}" for passage in range(PASSAGES)]


def most_choices(writer):
    """Pins or bars every passage, and each pin needs every passage before it.

    Needs the chain from deepest_chain. To go over the quota, it swaps the last passage for one
    named `another`, after discarding the unreleased applications that pin it.
    """
    questions = [(WORD_LIMIT, range(LIST_SIZE))] * QUESTIONS
    pins = [f"PIN {QUESTIONS} {each}" for each in range(PASSAGES)]
    assert not fields(writer.choose("one-answer", questions, pins), "UNPLACED")

    half = CHOICES // 2
    bars = [f"BAR {each}" for each in range(half)]
    unplaced = fields(writer.choose("barred", questions, bars + pins[half:]), "UNPLACED")
    assert [words.count("which") for words in unplaced] == [half] * half

    last = PASSAGES - 1
    for command in (f"BAR {last}", "DISCARD one-answer", "DISCARD overpinned", "DISCARD tangled-pins"):
        writer.send(command)
    writer.send(f"RETIRE {last}")
    writer.send("SHORT another topic Text.")
    writer.send("BAR another", "ERR full")
    writer.send("PIN 1 another", "ERR full")
    writer.send("PIN 1 0/short")
    assert len(writer.send("QUESTIONS")) == QUESTIONS + CHOICES + 1


def most_handwritten_introductions(writer):
    """Each passage needs just the last. One answer has room for half, and one is handwritten.

    Needs the one-word passages from deepest_chain, less the last, which most_choices retired.
    """
    half = PASSAGES // 2
    for passage in range(1, PASSAGES - 1):
        writer.send(f"NEEDS {passage} {passage - 1}")

    topics = range(half - LIST_SIZE // 2, half + LIST_SIZE // 2)
    questions = [(WORD_LIMIT, topics), (half, [PASSAGES - 2])]
    draft = writer.choose("early", questions, [f"WRITE 1 {commas(topics)} Mine."])
    assert [int(words[2]) for words in fields(draft, "WORDS")] == [half, half]


def many_writers(writer):
    """Fifty writers fill the server with applications, and then no more can be started or copied.

    Needs `longest` and `deepest`, `all-pinned` without the passage that most_choices retired, and a
    full library whose passages mention no fact.
    """

    def start_applications(numbers):
        colleague = Writer()
        for number in numbers:
            colleague.send(f"NEW {number}")

    numbers = range(len(writer.send("APPLICATIONS")) - 1, APPLICATIONS)
    with ThreadPoolExecutor(50) as pool:
        list(pool.map(start_applications, [numbers[first::50] for first in range(50)]))
    writer.send("NEW more", "ERR full")
    writer.send("COPY nothing longest", "ERR missing")
    writer.send("COPY longest longest", "ERR exists")
    writer.send("COPY longest more", "ERR full")
    writer.send("QUESTIONS", "ERR order")
    writer.send("COPY all-pinned more", "ERR full")  # though one of its passages has been retired
    writer.send("DISCARD deepest")
    writer.send("COPY all-pinned more", "ERR missing")
    writer.send("COPY longest more")
    writer.send("APPLICATIONS", f"OK {APPLICATIONS:,} applications")
    writer.send("PASSAGES", f"OK {PASSAGES:,} passages")
    writer.send("FORGET 0")
    writer.send("FACTS", f"OK {FACTS - 1:,} facts")


with Server() as server:
    ann = Writer()
    longest = longest_text(ann)
    hardest_search(ann)
    deepest_chain(ann)
    most_choices(ann)
    most_handwritten_introductions(ann)
    many_writers(ann)

    server.crash_and_restart()
    ann = Writer()
    ann.send("OPEN longest")
    assert ann.send("TEXT") == longest
    server.shut_down()
