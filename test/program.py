"""Helps the scripts to run the built program, with its real Python half, and read its rows back."""

import json
import os
import re
import subprocess
import tempfile
from dataclasses import dataclass, field
from pathlib import Path

PROJECT = Path(__file__).resolve().parent.parent


def example(name):
    """Returns a fresh copy of a job in examples/."""
    return json.loads((PROJECT / "examples" / name).read_text())


def run_with(*arguments, timeout=None):
    """Returns what the program prints, if it exits with 0."""
    command = [os.environ["PROGRAM"], *arguments]
    return subprocess.run(command, stdout=subprocess.PIPE, text=True, check=True, timeout=timeout).stdout


def run(job, *options, timeout=None):
    with tempfile.NamedTemporaryFile("w", suffix=".json", dir=".") as file:
        json.dump(job, file)
        file.flush()
        return run_with(*options, file.name, timeout=timeout)


def cells(line):
    return re.split(r"  +", line.strip())


def color_table(page):
    """Returns the other cells for each color, from the table that begins either page."""
    lines = page.split("\n\n")[0].splitlines()[1:]
    return {color: others for color, *others in map(cells, lines)}


@dataclass
class Pieces:
    count: int
    label: str
    placement: str  # such as "6.0 x 120.0 cm sideways"


@dataclass
class Rows:
    color: str
    count: int  # on all of the bolts, where several alike are shown once
    millimeters: int
    pieces: list[Pieces] = field(default_factory=list)


def printed_rows(page):
    """Returns the cutting rows on either page."""
    found = []
    for section in page.split("\n\n"):
        if not (heading := re.match(r"Cutting rows in (.+) \(", section)):
            continue
        bolts = re.search(r"^Bolts (\d+)-(\d+), each:", section, re.MULTILINE)
        bolt_count = int(bolts[2]) - int(bolts[1]) + 1 if bolts else 1
        for line in section.splitlines():
            if start := re.match(r" *(\d+)(?:-(\d+))? +[\d.]+ m +(\d+)\.(\d) cm", line):
                row_count = int(start[2] or start[1]) - int(start[1]) + 1
                found.append(Rows(heading[1], bolt_count * row_count, int(start[3] + start[4])))
            if pieces := re.search(r"  (\d+) x (.+?)  +(.+)", line):
                found[-1].pieces.append(Pieces(int(pieces[1]), pieces[2], " ".join(pieces[3].split())))
    return found


def each_piece(page):
    """Returns the label and placement of every piece that would be cut from the page's rows."""
    return [
        (pieces.label, pieces.placement)
        for rows in printed_rows(page)
        for pieces in rows.pieces
        for _ in range(rows.count * pieces.count)
    ]
