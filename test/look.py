#!/usr/bin/env python3
"""Has Chromium draw the saved sheets, ten pixels to the millimeter, and looks at the pixels."""
import json
import re
from copy import deepcopy
from itertools import groupby
from math import dist
from xml.etree.ElementTree import tostring

from browser import ask_chromium, image, skip_without_chromium
from paper import (
    creases_in, find, flap_cuts, join, joint_numbers, lands, layers, lines, make_leg, page_size,
    pieces_on, save, walk,
)

SKIN = (0xEE, 0xB2, 0x87)

# It replaces the page with the color at each point of each sheet.
SAMPLER = """
onload = () => document.body.textContent = JSON.stringify([...document.images].map((image, n) => {
  const [width, height, points] = wanted[n];
  const pixels = pixelsOf(image, width, height);
  return points.map(([x, y]) => [0, 1, 2].map(part => pixels[4 * (y * width + x) + part]));
}));
"""

# It replaces the page with each row of text that begins on a card and runs off its right side.
OVERRUNS = """
onload = () => document.body.textContent = JSON.stringify(
  [...document.querySelectorAll(".strip rect[fill='#fff'][rx='12']")].flatMap(card => {
    const { left, right, top, bottom } = card.getBoundingClientRect();
    return [...card.parentNode.querySelectorAll(":scope > text")].filter(text => {
      const box = text.getBoundingClientRect();
      return left < box.left && box.left < right && top < box.bottom && box.top < bottom
        && box.right > right;
    }).map(text => text.textContent);
  }));
"""

# Its images come in threes: a label's name, its weeks and seed, and the rest of their sheet. It
# replaces the page with the box around the ink of the first two, and around any of the third's ink
# that's within half a millimeter of either. A box is a left, a top, a right and a bottom.
INK = """
function ink(image, [left, top, right, bottom]) {
  const pixels = pixelsOf(image, ...size);
  let box = null;
  for (let y = top; y < bottom; y++) for (let x = left; x < right; x++) {
    const at = 4 * (y * size[0] + x);
    if (pixels[at] + pixels[at + 1] + pixels[at + 2] > 750 || pixels[at + 3] < 255) continue;
    box ??= [x, y, x, y];
    box = [Math.min(box[0], x), box[1], Math.max(box[2], x + 1), y + 1];
  }
  return box;
}
onload = () => {
  const images = [...document.images], found = [];
  while (images.length) {
    const [name, details, rest] = images.splice(0, 3);
    const boxes = [name, details].map(image => ink(image, [0, 0, ...size]));
    const near = boxes.map(box => box && ink(rest, box.map((edge, n) => edge + (n < 2 ? -5 : 5))));
    found.push([...boxes, near]);
  }
  document.body.textContent = JSON.stringify(found);
};
"""

# Its images come in pairs, at full strength and paler. It replaces the page with the pairs of colors
# that each pair has at one place, wherever the first is flat for two pixels around.
FLAT = """
const pixels = image => new Uint32Array(pixelsOf(image, ...size).buffer);
onload = () => {
  const images = [...document.images], found = new Set(), steps = [-2, -1, 0, 1, 2];
  const around = steps.flatMap(y => steps.map(x => y * size[0] + x));
  while (images.length) {
    const [full, pale] = images.splice(0, 2).map(pixels);
    for (let at = 0; at < full.length; at += 7) {
      if (around.every(step => full[at + step] == full[at])) found.add(`[${full[at]},${pale[at]}]`);
    }
  }
  document.body.textContent = `[${[...found]}]`;
};
"""


def colors(sheets, points):
    """Returns the color at each point, which is a sheet's file, an x and a y."""
    wanted = {file: [] for file in sheets}
    for file, x, y in set(points):
        wanted[file].append((x, y))
    asked = json.dumps([[*page_size(sheet), wanted[file]] for file, sheet in sheets.items()])
    images = "".join(image(file.read_bytes()) for file in sheets)
    seen = ask_chromium(f"const wanted = {asked};{SAMPLER}", images)
    return {
        (file, *point): tuple(color)
        for file, found in zip(sheets, seen, strict=True)
        for point, color in zip(wanted[file], found, strict=True)
    }


def along(file, line):
    """The points down the middle of a line, a pixel apart."""
    for (a, b), (c, d) in zip(line, line[1:]):
        steps = round(dist((a, b), (c, d)))
        for step in range(steps):
            yield file, a + (c - a) * step // steps, b + (d - b) * step // steps


def shade(color):
    """How a color prints in black and white. Even the pictures' darkest ink is only gray."""
    level = 0.3 * color[0] + 0.59 * color[1] + 0.11 * color[2]
    return "black" if level < 32 else "white" if level > 240 else "gray"


def shade_without_grays(color):
    """How a color prints if each dot is just black or white, whichever is nearer."""
    return "black" if 0.3 * color[0] + 0.59 * color[1] + 0.11 * color[2] < 128 else "white"


def looks_like(shades):
    """What README.md calls a line that has these shades along it."""
    runs = [(name, len(list(group))) for name, group in groupby(shades)]

    # Where two lines meet, the white track of one may nick the other.
    nicks = [length for name, length in runs if name != "black"]
    if sum(nicks) <= len(shades) // 20 and max(nicks, default=0) <= 9:
        return "cut"
    if any(length > {"black": 40, "white": 20, "gray": 2}[name] for name, length in runs):
        return "nothing"
    strokes = [length for name, length in runs[1:-1] if name == "black"]
    if len(strokes) >= 2 and min(strokes) >= 15:
        return "valley fold"
    has_dash = any(name == "black" and length >= 15 for name, length in runs)
    has_dots = sum(length <= 6 for length in strokes) >= 2
    return "mountain fold" if has_dash and has_dots else "nothing"


def marked(file, sheet):
    """Yields the points of each line, with what it has to look like."""
    for kind, name in [("cut", "cut"), ("valley", "valley fold"), ("mountain", "mountain fold")]:
        for line in lines(sheet, kind):
            yield list(along(file, line)), name


def inside_flap(cut):
    """Yields each point of a flap that's clear of the lines, measured from its hinge."""
    (tip, edge), (hinge, inner) = cut
    size, depth = tip - hinge, abs(inner - edge)
    for past in range(6, size, 2):
        for down in range(6, depth * (size - past - 9) // size, 2):
            yield past, edge + (down if inner > edge else -down)


def at_flaps(sheets, pieces):
    """Tucks each fold in turn. Yields the points that the flaps then show, cover or uncover."""
    placed, _ = join(pieces)
    printed_at = {
        piece: (file, x, y) for file, sheet in sheets.items() for piece, x, y in pieces_on(sheet)
    }
    creases = creases_in(placed)

    for cut in [cut for piece, x in placed for cut in flap_cuts(piece, x)]:
        hinge, stretches = cut[1][0], set()
        for done in (creases[:count] for count in range(2, len(creases) + 1, 2)):
            if hinge < done[-1]:
                # The flap goes on top of the pile, and its hole shows the layer that was next.
                pile = layers(lands(hinge, done) + 1, done)
                above = pile[pile.index(hinge + 1) + 1]
                stretches |= {(hinge, 1), (pile[-1] - 1, 1), (above + 1, -1)}
        assert stretches, "a flap is never used"

        for start, direction in stretches:
            piece, place = [found for found in placed if found[1] < start + direction][-1]
            file, left, top = printed_at[piece]
            for past, y in inside_flap(cut):
                yield file, left + start + direction * past - place, top + y


def check(name, cause, weeks, *options, extensions=()):
    print(weeks, *options, *extensions)
    sheets, pieces, _ = make_leg([name, cause, weeks, *options], extensions)
    marks = [mark for file, sheet in sheets.items() for mark in marked(file, sheet)]
    assert {meaning for _, meaning in marks} == {"cut", "valley fold", "mountain fold"}
    tucked = list(at_flaps(sheets, pieces))
    assert len(tucked) > 400 * weeks
    seen = colors(sheets, [point for points, _ in marks for point in points] + tucked)

    for points, meaning in marks:
        look = looks_like([shade(seen[point]) for point in points])
        assert look == meaning, f"the {meaning} from {points[0]} looks like {look}"

    for point in tucked:
        assert seen[point] == SKIN, f"a flap shows, covers or uncovers more than skin, at {point}"


def check_cards(name, cause, weeks):
    _, sheets = save(name, cause, weeks)
    overruns = ask_chromium(OVERRUNS, "".join(file.read_text("utf-8") for file in sheets))
    assert overruns == [], f"these run off their cards: {overruns}"


def label_apart(sheet):
    """Yields the sheet showing just its label's name, just its weeks and seed, and all the rest."""
    assert len(find(sheet, "label")) == 1, "a sheet has to have one label"
    for part in range(3):
        page = deepcopy(sheet)
        label = find(page, "label")[0][0]
        name, details = label.findall(".//{*}text")
        for index, element in enumerate([name, details, page[-1]]):
            element.set("visibility", "visible" if index == part else "hidden")
        yield tostring(page)


def check_labels(name, weeks, *options):
    print(ascii(name[:20]), weeks, *options)
    _, saved = save(name, "fell off a ladder", weeks, *options)
    sheets = list(saved.values())
    width, height = page_size(sheets[0])
    images = "".join(image(svg) for sheet in sheets for svg in label_apart(sheet))
    seen = ask_chromium(f"const size = [{width}, {height}];{INK}", images)
    for sheet, (name_ink, details_ink, near) in zip(sheets, seen, strict=True):
        assert name_ink and details_ink, "a part of the label can't be seen"
        assert name_ink[2] <= details_ink[0], "the name runs into the weeks"
        assert near == [None, None], f"the label touches something, at {near}"
        outlines = [lines(piece, "cut", x, y)[0] for piece, x, y in pieces_on(sheet)]
        lowest_cut = max(y for outline in outlines for _, y in outline)
        for left, top, right, bottom in (name_ink, details_ink):
            assert 80 <= left and right <= width - 80 and lowest_cut < top and bottom <= height - 80


def part_of(sheet, part):
    """The sheet showing just its "pictures", or just its "notes", which are on no piece.

    Neither has the joints' numbers. A preview is all pictures.
    """
    page = deepcopy(sheet)
    pieces = [piece for piece, _, _ in pieces_on(page)]
    if pieces:
        page[-1].set("visibility", "visible" if part == "notes" else "hidden")
    for piece in pieces:
        piece.set("visibility", "hidden" if part == "notes" else "visible")
        for name in piece.findall(".//{*}text"):
            if joint_numbers(name):
                name.set("visibility", "hidden")
    return tostring(page)


def check_colors(strength, *options):
    print("--ink", strength, *options)
    command = ["Ann", "slipped", 2, "--avoid", "🟥", *options]
    full, pale = (list(save(*command, "--ink", ink)[1].values()) for ink in (100, strength))
    size = page_size(full[0])
    for part in ["pictures"] if "--preview" in options else ["pictures", "notes"]:
        images = "".join(image(part_of(sheet, part)) for pair in zip(full, pale) for sheet in pair)
        seen = ask_chromium(f"const size = {size};{FLAT}", images)
        pairs = [[tuple(color.to_bytes(4, "little")[:3]) for color in pair] for pair in seen]
        assert SKIN in [was for was, _ in pairs] and len(pairs) > (5 if part == "notes" else 20)
        for was, now in pairs:
            percent = max(strength, 70) if was == (0, 0, 0) or part == "notes" else strength
            for value, shown in zip(was, now):
                mixed = 255 - (255 - value) * percent / 100
                assert abs(shown - mixed) <= 1, f"{was} shows as {now} in the {part}"


def through_letters(text):
    """Yields a row of points through each letter of a text, as if it were flush left."""
    size = float(text.get("font-size"))
    width = float(text.get("textLength", 0.6 * size * len(text.text))) / len(text.text)
    x, y = float(text.get("x")), round(float(text.get("y")) - size / 4)
    for start in [x + n * width for n, letter in enumerate(text.text) if letter.isalnum()]:
        yield [(round(start) + step, y) for step in range(int(width))]


def needed_letters(file, sheet):
    """Yields the points through each letter of the joints' numbers, and of all that's on no piece."""
    on_pieces = {element for piece, _, _ in pieces_on(sheet) for element in piece.iter()}
    for element, left, top in walk(sheet):
        turned = re.match(r"translate\((\S+) (\S+)\) rotate\(-90\)", element.get("transform", ""))
        if turned:
            # A joint's number is centered, and runs up the page.
            (name,) = element
            half = round(0.3 * float(name.get("font-size")) * len(name.text))
            baseline, start = left + int(turned[1]), top + int(turned[2]) + half
            for row in through_letters(name):
                yield [(file, baseline + y, start - x) for x, y in row]
        elif element.tag.endswith("}text") and element not in on_pieces:
            for row in through_letters(element):
                yield [(file, left + x, top + y) for x, y in row]


def check_without_grays(strength, *options):
    print("--ink", strength, *options, "without grays")
    _, sheets = save("Ann", "fell off a ladder", 2, *options, "--ink", strength)
    marks = [mark for file, sheet in sheets.items() for mark in marked(file, sheet)]
    assert {meaning for _, meaning in marks} == {"cut", "valley fold", "mountain fold"}

    letters = [points for file, sheet in sheets.items() for points in needed_letters(file, sheet)]
    assert len(letters) > 700

    rows = [points for points, _ in marks] + letters
    seen = colors(sheets, [point for points in rows for point in points])
    for points, meaning in marks:
        look = looks_like([shade_without_grays(seen[point]) for point in points])
        assert look == meaning, f"the {meaning} from {points[0]} looks like {look}"
    for points in letters:
        shades = [shade_without_grays(seen[point]) for point in points]
        assert "black" in shades, f"the letter at {points[0]} doesn't print"


skip_without_chromium()

check("Bo", "slipped", 1, "--paper", "letter")
check("Ann", "fell off a ladder", 2)
check("Ann", "fell off a ladder", 6)
check("W" * 300, "fell over " * 300, 9, "--avoid", "█" * 40, "--paper", "letter")
check("Cy", "hit by a bus", 105)
check("Ann", "fell off a ladder", 6, extensions=[(3, 8), (7, 12)])
check("Bo", "slipped", 1, "--paper", "letter", extensions=[(0, 2)])

# The typewriter font has none of these, and the fonts that stand in are wider. In 62 weeks, every
# report that names the culprit comes up.
check_cards("ᐊᓂ ᖃᐅᒪᔪᖅ ᐅᖃᖅᑐᖅ", "⛷" * 12, 62)

# A long name, wide letters, a tower of accents, and characters that are measured as having no width.
check_labels("W" * 300, 6, "--seed", -(2**63))
check_labels("ᐊᓂ ᖃᐅᒪᔪᖅ ⛷﷽ " * 12, 2, "--seed", -(2**63), "--paper", "letter")
check_labels("Zoe" + "\u0308\u0301" * 12 + "\u0323\u0331" * 12, 2)
check_labels("A" + "\x01" * 40, 1)

# The longest label there is.
longest = [f"--extend={total - 2}:{total}" for total in range(10**9 - 3, 10**9 + 1)]
check_labels("W" * 40, 10**9 - 4, "--seed", -(2**63), *longest)

# Paler prints, with an emoji, whose colors are its font's.
check_colors(80)
check_colors(35, "--paper", "letter", "--extend", "1:3")
check_colors(1, "--preview", 2)
check_colors(50, "--preview", 2)
check_without_grays(1)
check_without_grays(69, "--paper", "letter", "--extend", "1:3")
