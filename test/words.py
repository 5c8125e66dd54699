#!/usr/bin/env python3
"""Has Chromium show names and causes in many scripts, and looks at how they come out."""
import re
import subprocess
import sys
import unicodedata
from itertools import groupby
from pathlib import Path

from browser import ask_chromium, image, skip_without_chromium
from paper import run

# Each sheet is in a div, whose class is the way that its name and cause should run. It replaces the
# page with each of their rows whose letters aren't in the order of a paragraph that runs so, or
# aren't between the two ends that the row was measured for.
MISPLACED = """
function order(words, middle) {
  const letters = [...words.matchAll(/\\S/gu)].map(found => [found.index, found[0].length]);
  return letters.sort((a, b) => middle(...a) - middle(...b)).join(" ");
}
function isRight(row, dir) {
  const model = document.body.appendChild(document.createElement("p"));
  Object.assign(model, { dir, textContent: row.textContent, style: "white-space: nowrap" });
  const middle = box => box.x + box.width / 2, range = new Range();
  const wanted = order(row.textContent, (at, size) => {
    range.setStart(model.firstChild, at);
    range.setEnd(model.firstChild, at + size);
    return middle(range.getBoundingClientRect());
  });
  const shown = order(row.textContent, at => middle(row.getExtentOfChar(at)));
  const [left, width] = ["x", "textLength"].map(name => Number(row.getAttribute(name)));
  const box = row.getBBox(), slack = row.getAttribute("font-size") / 8;
  return shown == wanted && left - slack < box.x && box.x + box.width < left + width + slack;
}
onload = () => document.body.textContent = JSON.stringify(
  [...document.querySelectorAll("div")].flatMap(sheet => {
    const texts = [...sheet.querySelectorAll("text")];
    const at = words => texts.findIndex(text => text.textContent == words);
    const rows = texts.slice(at("Property of"), at("Sentence"))
      .filter(text => text.hasAttribute("textLength"));
    if (rows.length < 2) return ["a card has no name or no cause"];
    return [...rows, sheet.querySelector(".label text")]
      .filter(row => !isRight(row, sheet.className)).map(row => row.textContent);
  }));
"""

# Its image is a grid of cells. It replaces the page with the least red, green or blue in each.
DARKEST = """
onload = () => {
  const [grid] = document.images, darkest = [];
  const context = drawn(grid, grid.width, grid.height);
  for (let y = 0; y < grid.height; y += cell) for (let x = 0; x < grid.width; x += cell) {
    darkest.push(context.getImageData(x, y, cell, cell).data.reduce((a, b) => Math.min(a, b)));
  }
  document.body.textContent = JSON.stringify(darkest);
};
"""


def first_sheet(name, cause, *options):
    run(name, cause, 1, "--avoid", "ice", *options)
    return Path("leg/sheet-1-of-3.svg").read_text("utf-8")


def direction(words):
    """The way that the first letter runs, by Python's own tables."""
    first = next((letter for letter in words if letter.isalpha()), "a")
    return "rtl" if unicodedata.bidirectional(first) in ("R", "AL") else "ltr"


def check_order(texts):
    sheets = [f"<div class='{direction(text)}'>{first_sheet(text, text)}</div>" for text in texts]
    misplaced = ask_chromium(MISPLACED, "".join(sheets))
    assert misplaced == [], f"these rows are out of order, or out of their space: {misplaced}"


def letters_at_the_turns():
    """Yields the letters on each side of every place where Unicode's letters change direction."""
    letters = [letter for letter in map(chr, range(sys.maxunicode + 1)) if letter.isalpha()]
    for _, group in groupby(letters, direction):
        same_way = list(group)
        yield from (same_way[0], same_way[-1])


def colored_characters():
    """Yields every character that this machine has in a font of its own colors."""
    listed = subprocess.run(["fc-list", ":color=true", "charset"], check=True, capture_output=True)
    for first, last in re.findall(r"[= ](\w+)(?:-(\w+))?", listed.stdout.decode()):
        yield from map(chr, range(int(first, 16), int(last or first, 16) + 1))


def check_paled(names):
    """At 30%, nothing in a name on the card may be darker than black is."""
    cell, columns = 120, 40
    rows = []
    for index, name in enumerate(names):
        sheet = first_sheet(name, "ice", "--ink", 30)
        row = re.search(r"Property of</text>(.*?</text>)", sheet, re.S)
        x, y = index % columns * cell - 70, index // columns * cell - 250
        rows.append(f"<g transform='translate({x} {y})'>{row[1]}</g>")
    size = f"width='{columns * cell}' height='{(len(names) // columns + 1) * cell}'"
    grid = f"""<svg xmlns='http://www.w3.org/2000/svg' {size} font-family='Courier New, monospace'>
        <rect {size} fill='#fff'/>{"".join(rows)}</svg>"""
    darkest = ask_chromium(f"const cell = {cell};{DARKEST}", image(grid.encode()))
    assert darkest[0] < 255, "the grid is blank"
    strong = [name for name, value in zip(names, darkest) if value < 255 * 0.7 - 1]
    assert strong == [], f"these don't pale: {ascii(strong)}"


skip_without_chromium()

check_order([
    "דן Cohen הבן",
    "נפלתי מסולם!",
    "سقطت من السلم (Ikea)!",
    "Dan כהן הבן!",
    "12 דן!",
    "٣ cats!",
    '"🪜 סולם", 3 m.',
    "42!",
    # Some of these rows begin with a letter of the other direction, or have no other.
    "דן " + "fell off a ladder, " * 4 + "שוב!",
    "Dan " + "נפל מסולם גבוה, " * 4 + "again!",
    "דן Cohen! " * 30,
])
check_order([f"{letter} b דן!" for letter in letters_at_the_turns()])

# Each emoji by itself, since one that's known would pale its whole row. A keycap needs its digit.
check_paled(["A", "1\u20e3", *sorted(set(colored_characters()) - {" "})])
