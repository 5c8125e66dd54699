#!/usr/bin/env python3
"""Has Chromium show names and causes in many scripts, on the cards and in the label."""
import sys
import unicodedata
from copy import deepcopy
from itertools import groupby
from xml.etree.ElementTree import tostring

from browser import ask_chromium, image, skip_without_chromium
from paper import find, first_sheet_of, lines, page_size, pieces_on, save

# It replaces the page with each row of text that begins on a card and runs off its right side.
OVERRUNS = """
onload = () => document.body.textContent = JSON.stringify(
  [...document.querySelectorAll(".strip rect[fill='#fff'][rx='12']")].flatMap(card => {
    const { left, right, top, bottom } = card.getBoundingClientRect();
    return [...card.parentNode.querySelectorAll(":scope > text")].filter(text => {
      const box = text.getBoundingClientRect();
      return left < box.left && box.left < right && top < box.bottom && box.top < bottom
        && box.right > right;
    }).map(text => text.textContent);
  }));
"""

# Its images come in threes: a label's name, its weeks and seed, and the rest of their sheet. It
# replaces the page with the box around the ink of the first two, and around any of the third's ink
# that's within half a millimeter of either. A box is a left, a top, a right and a bottom.
LABEL_BOXES = """
function ink(image, [left, top, right, bottom]) {
  const pixels = pixelsOf(image, ...size);
  let box = null;
  for (let y = top; y < bottom; y++) for (let x = left; x < right; x++) {
    const at = 4 * (y * size[0] + x);
    if (pixels[at] + pixels[at + 1] + pixels[at + 2] > 750 || pixels[at + 3] < 255) continue;
    box ??= [x, y, x, y];
    box = [Math.min(box[0], x), box[1], Math.max(box[2], x + 1), y + 1];
  }
  return box;
}
onload = () => {
  const images = [...document.images], found = [];
  while (images.length) {
    const [name, details, rest] = images.splice(0, 3);
    const boxes = [name, details].map(image => ink(image, [0, 0, ...size]));
    const near = boxes.map(box => box && ink(rest, box.map((edge, n) => edge + (n < 2 ? -5 : 5))));
    found.push([...boxes, near]);
  }
  document.body.textContent = JSON.stringify(found);
};
"""

# Each sheet is in a div, whose class is the way that its name and cause should run. It replaces the
# page with each of their rows whose letters aren't in the order of a paragraph that runs so, or
# aren't between the two ends that the row was measured for.
MISPLACED = """
function order(words, middle) {
  const letters = [...words.matchAll(/\\S/gu)].map(found => [found.index, found[0].length]);
  return letters.sort((a, b) => middle(...a) - middle(...b)).join(" ");
}
function isRight(row, dir) {
  const model = document.body.appendChild(document.createElement("p"));
  Object.assign(model, { dir, textContent: row.textContent, style: "white-space: nowrap" });
  const middle = box => box.x + box.width / 2, range = new Range();
  const wanted = order(row.textContent, (at, size) => {
    range.setStart(model.firstChild, at);
    range.setEnd(model.firstChild, at + size);
    return middle(range.getBoundingClientRect());
  });
  const shown = order(row.textContent, at => middle(row.getExtentOfChar(at)));
  const [left, width] = ["x", "textLength"].map(name => Number(row.getAttribute(name)));
  const box = row.getBBox(), slack = row.getAttribute("font-size") / 8;
  return shown == wanted && left - slack < box.x && box.x + box.width < left + width + slack;
}
onload = () => document.body.textContent = JSON.stringify(
  [...document.querySelectorAll("div")].flatMap(sheet => {
    const texts = [...sheet.querySelectorAll("text")];
    const at = words => texts.findIndex(text => text.textContent == words);
    const rows = texts.slice(at("Property of"), at("Sentence"))
      .filter(text => text.hasAttribute("textLength"));
    if (rows.length < 2) return ["a card has no name or no cause"];
    return [...rows, sheet.querySelector(".label text")]
      .filter(row => !isRight(row, sheet.className)).map(row => row.textContent);
  }));
"""


def check_cards(name, cause, weeks):
    _, sheets = save(name, cause, weeks)
    overruns = ask_chromium(OVERRUNS, "".join(file.read_text("utf-8") for file in sheets))
    assert overruns == [], f"these run off their cards: {overruns}"


def label_apart(sheet):
    """Yields the sheet showing just its label's name, just its weeks and seed, and all the rest."""
    assert len(find(sheet, "label")) == 1, "a sheet has to have one label"
    for part in range(3):
        page = deepcopy(sheet)
        label = find(page, "label")[0][0]
        name, details = label.findall(".//{*}text")
        for index, element in enumerate([name, details, page[-1]]):
            element.set("visibility", "visible" if index == part else "hidden")
        yield tostring(page)


def check_labels(name, weeks, *options):
    print(ascii(name[:20]), weeks, *options)
    _, saved = save(name, "fell off a ladder", weeks, *options)
    sheets = list(saved.values())
    width, height = page_size(sheets[0])
    images = "".join(image(svg) for sheet in sheets for svg in label_apart(sheet))
    seen = ask_chromium(f"const size = [{width}, {height}];{LABEL_BOXES}", images)
    for sheet, (name_ink, details_ink, near) in zip(sheets, seen, strict=True):
        assert name_ink and details_ink, "a part of the label can't be seen"
        assert name_ink[2] <= details_ink[0], "the name runs into the weeks"
        assert near == [None, None], f"the label touches something, at {near}"
        outlines = [lines(piece, "cut", x, y)[0] for piece, x, y in pieces_on(sheet)]
        lowest_cut = max(y for outline in outlines for _, y in outline)
        for left, top, right, bottom in (name_ink, details_ink):
            assert 80 <= left and right <= width - 80 and lowest_cut < top and bottom <= height - 80


def direction(words):
    """The way that the first letter runs, by Python's own tables."""
    first = next((letter for letter in words if letter.isalpha()), "a")
    return "rtl" if unicodedata.bidirectional(first) in ("R", "AL") else "ltr"


def check_order(texts):
    sheets = [
        f"<div class='{direction(text)}'>{first_sheet_of(text, text)}</div>" for text in texts
    ]
    misplaced = ask_chromium(MISPLACED, "".join(sheets))
    assert misplaced == [], f"these rows are out of order, or out of their space: {misplaced}"


def letters_at_the_turns():
    """Yields the letters on each side of every place where Unicode's letters change direction."""
    letters = [letter for letter in map(chr, range(sys.maxunicode + 1)) if letter.isalpha()]
    for _, group in groupby(letters, direction):
        same_way = list(group)
        yield from (same_way[0], same_way[-1])


skip_without_chromium()

# The typewriter font has none of these, and the fonts that stand in are wider. In 62 weeks, every
# report that names the culprit comes up.
check_cards("ᐊᓂ ᖃᐅᒪᔪᖅ ᐅᖃᖅᑐᖅ", "⛷" * 12, 62)

# A long name, wide letters, a tower of accents, and characters that are measured as having no width.
check_labels("W" * 300, 6, "--seed", -(2**63))
check_labels("ᐊᓂ ᖃᐅᒪᔪᖅ ⛷﷽ " * 12, 2, "--seed", -(2**63), "--paper", "letter")
check_labels("Zoe" + "\u0308\u0301" * 12 + "\u0323\u0331" * 12, 2)
check_labels("A" + "\x01" * 40, 1)

# The longest label there is.
longest = [f"--extend={total - 2}:{total}" for total in range(10**9 - 3, 10**9 + 1)]
check_labels("W" * 40, 10**9 - 4, "--seed", -(2**63), *longest)

check_order([
    "דן Cohen הבן",
    "נפלתי מסולם!",
    "سقطت من السلم (Ikea)!",
    "Dan כהן הבן!",
    "12 דן!",
    "٣ cats!",
    '"🪜 סולם", 3 m.',
    "42!",
    # Some of these rows begin with a letter of the other direction, or have no other.
    "דן " + "fell off a ladder, " * 4 + "שוב!",
    "Dan " + "נפל מסולם גבוה, " * 4 + "again!",
    "דן Cohen! " * 30,
])
check_order([f"{letter} b דן!" for letter in letters_at_the_turns()])
