#!/usr/bin/env python3
"""Checks `collect` against a second implementation, which shares nothing with the program.

It makes up a model, edits copies of its workbook, saves them in the manner of a spreadsheet, and
changes the model meanwhile. Then it works out what has to be printed, refused and written.
"""
import decimal
import itertools
import os
import random
import re
import subprocess
import xml.etree.ElementTree as ElementTree
import zipfile
from decimal import Decimal
from xml.sax.saxutils import escape

ROUNDS = int(os.environ.get("ROUNDS", 200))
AXES = ["department", "grade", "month"]
MAIN = "http://schemas.openxmlformats.org/spreadsheetml/2006/main"
LINKS = "http://schemas.openxmlformats.org/officeDocument/2006/relationships"
WARNING = "headcount: warning:"
FIFTEEN_DIGITS = decimal.Context(prec=15, rounding=decimal.ROUND_HALF_UP)


def run(*arguments):
    return subprocess.run([os.environ["PROGRAM"], *arguments], capture_output=True, text=True)


def spelled(members):
    return ", ".join(f'"{name}"' if " " in name else name for name in members)


def entry_name(name, key):
    return f"{name}[{spelled(key)}]" if key else name


def shown(name, value):
    return f"{(value * 100).normalize():f}%" if name == "rate" else f"{value.normalize():f}"


class Model:
    """Each input has its axes, and a number for each heading. None leaves an axis open."""

    def __init__(self, rng):
        self.rng, self.ending = rng, rng.choice(["\n", "\r\n"])
        self.members = {"department": ["Apps", "R&D <é>", "Sales"][:rng.randint(1, 3)],
                        "grade": ["Junior", "Level 2"][:rng.randint(1, 2)],
                        "month": ["2027-11", "2027-12", "2028-01"][:rng.randint(1, 3)]}
        self.inputs = {}
        for name in ["hires", "rate", "pay"]:
            axes = [axis for axis in AXES if rng.random() < 0.6]
            self.inputs[name] = axes, {(None,) * len(axes): Decimal(0)}
            for _ in range(rng.randint(0, 4)):
                self.add_row(name)

    def add_row(self, name):
        axes, rows = self.inputs[name]
        heading = tuple(self.rng.choice([None] + self.members[axis]) for axis in axes)
        rows[heading] = Decimal(self.rng.randint(-2, 6)) / 2

    def move_on(self):
        self.members["department"] = self.members["department"][::-1] + ["Data"] * self.rng.randint(0, 1)
        self.inputs = dict(self.rng.sample(list(self.inputs.items()), self.rng.choice([2, 3, 3, 3])))
        self.add_row(self.rng.choice(list(self.inputs)))

    def headings_over(self, name, key):
        return [heading for heading in self.inputs[name][1]
                if all(named in (None, member) for named, member in zip(heading, key))]

    def values(self):
        return {(name, key): rows[self.headings_over(name, key)[-1]]
                for name, (axes, rows) in self.inputs.items()
                for key in itertools.product(*(self.members[axis] for axis in axes))}

    def shares_its_number(self, name, key):
        return any(named is None and len(self.members[axis]) > 1
                   for named, axis in zip(self.headings_over(name, key)[-1], self.inputs[name][0]))

    def has_no_free_heading(self, name, key):
        taken = [heading for heading in self.headings_over(name, key) if heading.count(None) <= 1]
        return self.shares_its_number(name, key) and len(taken) == 1 + len(key)

    def save(self, path):
        months = self.members["month"]
        lines = [f"departments All({spelled(self.members['department'])})",
                 f"grades {spelled(self.members['grade'])}", f"months {months[0]} .. {months[-1]}",
                 "total = " + " + ".join(self.inputs)]
        for name, (axes, rows) in self.inputs.items():
            lines.append(f"input {name}" + (f"[{', '.join(axes)}] =" if axes else " ="))
            for heading, value in rows.items():
                members = spelled(filter(None, heading))
                lines.append(f"\t{members}{': ' if members else ''}{shown(name, value)}  # noté")
        with open(path, "wb") as file:
            file.write(self.ending.join(lines).encode())
        return lines


def read_inputs(path):
    """Returns the Inputs sheet's cells by (row, column), and the entry of each that has a number."""
    with zipfile.ZipFile(path) as archive:
        sheet = ElementTree.fromstring(archive.read("xl/worksheets/inputs.xml"))
    cells, entries = {}, {}
    for cell in sheet.iter(f"{{{MAIN}}}c"):
        row, column, text = int(cell.get("r")[1:]), cell.get("r")[0], "".join(cell.itertext())
        if not text:
            continue
        cells[row, column] = text if cell.get("t") else float(text)
        if " (line " in text:
            name, heading_row = text.split()[0], row + 1
        elif not cell.get("t"):
            labels = [cells.get((row, "B")), cells.get((row, "A")), cells[heading_row, column]]
            entries[row, column] = name, tuple(label for label in labels if label not in (None, "value"))
    return cells, entries


def save_as_a_spreadsheet(path, cells, rng):
    """Saves some numbers as formulas, and returns the cells of the rest."""
    strings, rows, plain = [], "", set()
    for row, places in itertools.groupby(sorted(cells), key=lambda at: at[0]):
        rows += f'<row r="{row}" spans="1:9">'
        for _, column in places:
            value, start = cells[row, column], f'<c r="{column}{row}" s="1"'
            if value is None:
                rows += rng.choice(["", start + "/>"])
            elif isinstance(value, str):
                rows += f'{start} t="s"><v>{len(strings)}</v></c>'
                strings.append(f'<si><t xml:space="preserve">{escape(value)}</t></si>')
            else:
                formula = rng.choice(["", f"<f>0+{value}</f>"])
                rows += f"{start}>{formula}<v>{value:.17G}</v></c>"
                if not formula:
                    plain.add((row, column))
        rows += "</row>"

    def links(*targets):
        return "<Relationships>" + "".join(f'<Relationship Id="rId{i}" Type="{LINKS}/{kind}" Target="{target}"/>'
                                           for i, (kind, target) in enumerate(targets)) + "</Relationships>"
    parts = {
        "_rels/.rels": links(("extended-properties", "docProps/app.xml"), ("officeDocument", "xl/workbook.xml")),
        "xl/workbook.xml": f'<workbook xmlns="{MAIN}" xmlns:r="{LINKS}"><sheets><sheet name="Notes" sheetId="2"'
                           ' r:id="rId0"/><sheet name="Inputs" sheetId="1" r:id="rId1"/></sheets></workbook>',
        "xl/_rels/workbook.xml.rels": links(("worksheet", "worksheets/sheet1.xml"),
                                            ("worksheet", "worksheets/sheet2.xml"),
                                            ("sharedStrings", "sharedStrings.xml")),
        "xl/worksheets/sheet1.xml": f'<worksheet xmlns="{MAIN}"><sheetData/></worksheet>',
        "xl/worksheets/sheet2.xml": f'<worksheet xmlns="{MAIN}"><sheetData>{rows}</sheetData></worksheet>',
        "xl/sharedStrings.xml": f'<sst xmlns="{MAIN}">{"".join(strings)}</sst>'}
    with zipfile.ZipFile(path, "w", zipfile.ZIP_DEFLATED, compresslevel=rng.randint(0, 9)) as archive:
        for name, xml in parts.items():
            archive.writestr(name, '<?xml version="1.0" encoding="UTF-8" standalone="yes"?>\r\n' + xml)
    return plain


def edit_copies(paths, cells, entries, sent, rng):
    """Returns the new number that each copy gives each cell, in the order of the cells.

    Also returns the copies that emptied all of an input with no row labels, by its first cell,
    and the warnings that are due.
    """
    offers, emptied = {at: {} for at in entries}, {at: [] for at in entries}
    warnings = ""
    for path in paths:
        edited = {**cells, (rng.randint(1, 20), "G"): rng.choice(["a note", 7.0])}
        for at in rng.sample(list(entries), rng.randint(0, 1 + len(entries) // len(paths) ** 3 // 2)):
            edited[at] = rng.choice([None, 1.0, 0.025, -0.1 - 0.2, 1e5 / 3, rng.random() * 10.0 ** rng.randint(-9, 20)])
        for at in entries:
            number = FIFTEEN_DIGITS.create_decimal(f"{edited[at] or 0:.17G}")
            if all(edited[other] is None for other in cells if other[0] == at[0]):
                emptied[at] += [path] if at[1] == "C" else []
            elif number != sent[entries[at]]:
                offers[at][path] = number
        for row, column in save_as_a_spreadsheet(path, edited, rng) - set(entries):
            warnings += (f"{WARNING} the number at Inputs!{column}{row} in {path} is outside the input cells,"
                         " and isn't collected\n")
        warnings += f"{WARNING} {path} has no Results sheet to check for typed numbers\n"
    return offers, emptied, warnings


def check(rng):
    model = Model(rng)
    model.save("sent.hc")
    assert run("build", "sent.hc", "-o", "sent.xlsx").returncode == 0
    sent, (cells, entries) = model.values(), read_inputs("sent.xlsx")
    paths = [f"{i}.xlsx" for i in range(rng.randint(1, 3))]
    offers, emptied, warnings = edit_copies(paths, cells, entries, sent, rng)
    model.move_on()
    lines, current = model.save("model.hc"), model.values()

    refused, edits, printed = [], {}, ""
    for at, numbers in offers.items():
        entry = name, key = entries[at]
        refused += [[f"`{name}` at Inputs!C{at[0]} ", path, "type 0"] for path in emptied[at]]
        if not numbers:
            continue
        if entry not in current or len({*numbers.values(), current[entry]} - {sent[entry]}) > 1:
            refused.append([f"{entry_name(*entry)} at Inputs!{at[1]}{at[0]} ", *numbers])
        elif (number := max(numbers.values())) != current[entry]:
            edits[at] = number
            printed += f"{entry_name(*entry)}: {shown(name, sent[entry])} -> {shown(name, number)} ({', '.join(numbers)})\n"

    outcome = run("collect", "model.hc", *paths, "--sent", "sent.xlsx", "-o", "new.hc")
    assert outcome.stderr.startswith(warnings), (warnings, outcome)
    outcome.stderr = outcome.stderr.removeprefix(warnings)
    if not refused and any(model.has_no_free_heading(*entries[at]) for at in edits):
        refused = [["needs this row's heading"]]
    if refused:
        assert (outcome.returncode, outcome.stdout, os.path.exists("new.hc")) == (1, "", False), outcome
        for words, line in zip(refused, outcome.stderr.splitlines(), strict=True):
            assert all(word in line for word in words), (words, line)
        return False

    count = "1 edit" if len(edits) == 1 else f"{len(edits)} edits"
    assert (outcome.returncode, outcome.stdout, outcome.stderr) == (0, f"{printed}{count}\n", ""), outcome
    assert run("build", "new.hc", "-o", "new.xlsx").returncode == 0
    new_cells, new_entries = read_inputs("new.xlsx")
    assert ({entry: Decimal(repr(new_cells[at])) for at, entry in new_entries.items()}
            == {**current, **{entries[at]: number for at, number in edits.items()}})

    # Each of the model's own rows has a comment, so any row without one has been added.
    text = open("new.hc", "rb").read()
    new_lines = text.decode().split(model.ending)
    kept = [line for line in new_lines if "#" in line or not line.startswith("\t")]
    shared = [at for at in edits if model.shares_its_number(*entries[at])]
    changed = [(old, new) for old, new in zip(lines, kept, strict=True) if old != new]
    assert len(changed) == len(edits) - len(shared)
    assert all(re.sub(r"\S+  #", "", old) == re.sub(r"\S+  #", "", new) for old, new in changed)
    assert len(new_lines) - len(kept) <= len({row for row, _ in shared})

    assert run("collect", "model.hc", *paths[::-1], "--sent", "sent.xlsx", "-o", "other.hc").returncode == 0
    assert open("other.hc", "rb").read() == text
    os.remove("new.hc")
    return True


accepted = 0
for seed in range(ROUNDS):
    try:
        accepted += check(random.Random(seed))
    except Exception:
        print(f"round {seed}")
        raise
assert ROUNDS / 4 < accepted < ROUNDS, f"{accepted} of {ROUNDS} rounds were accepted"
