"""Shows how sheets would print, for the scripts beside it.

Chromium draws them, ten pixels to the millimeter. A point is a sheet's file, an x and a y.
"""
import json
from itertools import groupby
from math import dist

from browser import ask_chromium, image
from paper import lines, page_size

SKIN = (0xEE, 0xB2, 0x87)
MEANINGS = {"cut": "cut", "valley": "valley fold", "mountain": "mountain fold"}

# It replaces the page with the color at each point of each sheet.
SAMPLER = """
onload = () => document.body.textContent = JSON.stringify([...document.images].map((image, n) => {
  const [width, height, points] = wanted[n];
  const pixels = pixelsOf(image, width, height);
  return points.map(([x, y]) => [0, 1, 2].map(part => pixels[4 * (y * width + x) + part]));
}));
"""


def colors(sheets, points):
    """Returns the color at each point."""
    wanted = {file: [] for file in sheets}
    for file, x, y in set(points):
        wanted[file].append((x, y))
    asked = json.dumps([[*page_size(sheet), wanted[file]] for file, sheet in sheets.items()])
    images = "".join(image(file.read_bytes()) for file in sheets)
    seen = ask_chromium(f"const wanted = {asked};{SAMPLER}", images)
    return {
        (file, *point): tuple(color)
        for file, found in zip(sheets, seen, strict=True)
        for point, color in zip(wanted[file], found, strict=True)
    }


def gray_level(color):
    return 0.3 * color[0] + 0.59 * color[1] + 0.11 * color[2]


def along(file, line):
    """The points down the middle of a line, a pixel apart."""
    for (a, b), (c, d) in zip(line, line[1:]):
        steps = round(dist((a, b), (c, d)))
        for step in range(steps):
            yield file, a + (c - a) * step // steps, b + (d - b) * step // steps


def looks_like(shades):
    """What README.md calls a line that has these shades along it."""
    runs = [(name, len(list(group))) for name, group in groupby(shades)]

    # Where two lines meet, the white track of one may nick the other.
    nicks = [length for name, length in runs if name != "black"]
    if sum(nicks) <= len(shades) // 20 and max(nicks, default=0) <= 9:
        return "cut"
    if any(length > {"black": 40, "white": 20, "gray": 2}[name] for name, length in runs):
        return "nothing"
    strokes = [length for name, length in runs[1:-1] if name == "black"]
    if len(strokes) >= 2 and min(strokes) >= 15:
        return "valley fold"
    has_dash = any(name == "black" and length >= 15 for name, length in runs)
    has_dots = sum(length <= 6 for length in strokes) >= 2
    return "mountain fold" if has_dash and has_dots else "nothing"


def marked(sheets):
    """The points of each line, with what it has to look like."""
    marks = [
        (list(along(file, line)), meaning)
        for file, sheet in sheets.items()
        for kind, meaning in MEANINGS.items()
        for line in lines(sheet, kind)
    ]
    assert {meaning for _, meaning in marks} == set(MEANINGS.values())
    return marks


def assert_lines_look_right(marks, seen, shade):
    """`seen` has the color at each point, and `shade` says how a color prints."""
    for points, meaning in marks:
        look = looks_like([shade(seen[point]) for point in points])
        assert look == meaning, f"the {meaning} from {points[0]} looks like {look}"
