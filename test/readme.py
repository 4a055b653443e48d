#!/usr/bin/env python3
"""Checks that README.md's example gets the replies that it shows. It needs PROGRAM and PORT."""
import re
from pathlib import Path

from client import TOKEN, Client, Server


def example():
    """Returns each command, with the lines of its reply."""
    readme = (Path(__file__).resolve().parent.parent / "README.md").read_text()
    [block] = re.findall(r"^    > .*\n(?:    .*\n)*", readme, re.MULTILINE)
    exchanges = [each.split("\n    ") for each in block.rstrip().split("    > ")[1:]]
    return [(command, [line.rstrip() for line in reply]) for command, *reply in exchanges]


def undated(lines):
    return [re.sub(r"^OK released [0-9-]+", "OK released", line) for line in lines]


(hello, greeting), *exchanges = example()
assert exchanges[-1][0] == "RELEASE"
with Server():
    ann = Client()
    assert hello == f"HELLO {TOKEN}" and ann.greeting == greeting
    for command, reply in exchanges:
        assert undated(ann.send(command, ending="")) == undated(reply), command
