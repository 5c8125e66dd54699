#!/usr/bin/env python3
"""Has Chromium draw sheets and previews at paler inks, and looks at what still shows."""
import re
import subprocess
from copy import deepcopy
from xml.etree.ElementTree import tostring

from browser import ask_chromium, image, skip_without_chromium
from paper import first_sheet_of, joint_numbers, page_size, pieces_on, save, walk
from printer import SKIN, assert_lines_look_right, colors, gray_level, marked

# Its images come in pairs, at full strength and paler. It replaces the page with the pairs of colors
# that each pair has at one place, wherever the first is flat for two pixels around.
FLAT = """
const pixels = image => new Uint32Array(pixelsOf(image, ...size).buffer);
onload = () => {
  const images = [...document.images], found = new Set(), steps = [-2, -1, 0, 1, 2];
  const around = steps.flatMap(y => steps.map(x => y * size[0] + x));
  while (images.length) {
    const [full, pale] = images.splice(0, 2).map(pixels);
    for (let at = 0; at < full.length; at += 7) {
      if (around.every(step => full[at + step] == full[at])) found.add(`[${full[at]},${pale[at]}]`);
    }
  }
  document.body.textContent = `[${[...found]}]`;
};
"""

# Its image is a grid of cells. It replaces the page with the least red, green or blue in each.
DARKEST = """
onload = () => {
  const [grid] = document.images, darkest = [];
  const context = drawn(grid, grid.width, grid.height);
  for (let y = 0; y < grid.height; y += cell) for (let x = 0; x < grid.width; x += cell) {
    darkest.push(context.getImageData(x, y, cell, cell).data.reduce((a, b) => Math.min(a, b)));
  }
  document.body.textContent = JSON.stringify(darkest);
};
"""


def part_of(sheet, part):
    """The sheet showing just its "pictures", or just its "notes", which are on no piece.

    Neither has the joints' numbers. A preview is all pictures.
    """
    page = deepcopy(sheet)
    pieces = [piece for piece, _, _ in pieces_on(page)]
    if pieces:
        page[-1].set("visibility", "visible" if part == "notes" else "hidden")
    for piece in pieces:
        piece.set("visibility", "hidden" if part == "notes" else "visible")
        for name in piece.findall(".//{*}text"):
            if joint_numbers(name):
                name.set("visibility", "hidden")
    return tostring(page)


def check_colors(strength, *options):
    print("--ink", strength, *options)
    command = ["Ann", "slipped", 2, "--avoid", "🟥", *options]
    full, pale = (list(save(*command, "--ink", ink)[1].values()) for ink in (100, strength))
    size = page_size(full[0])
    for part in ["pictures"] if "--preview" in options else ["pictures", "notes"]:
        images = "".join(image(part_of(sheet, part)) for pair in zip(full, pale) for sheet in pair)
        seen = ask_chromium(f"const size = {size};{FLAT}", images)
        pairs = [[tuple(color.to_bytes(4, "little")[:3]) for color in pair] for pair in seen]
        assert SKIN in [was for was, _ in pairs] and len(pairs) > (5 if part == "notes" else 20)
        for was, now in pairs:
            percent = max(strength, 70) if was == (0, 0, 0) or part == "notes" else strength
            for value, shown in zip(was, now):
                mixed = 255 - (255 - value) * percent / 100
                assert abs(shown - mixed) <= 1, f"{was} shows as {now} in the {part}"


def shade_without_grays(color):
    """How a color prints if each dot is just black or white, whichever is nearer."""
    return "black" if gray_level(color) < 128 else "white"


def through_letters(text):
    """Yields a row of points through each letter of a text, as if it were flush left."""
    size = float(text.get("font-size"))
    width = float(text.get("textLength", 0.6 * size * len(text.text))) / len(text.text)
    x, y = float(text.get("x")), round(float(text.get("y")) - size / 4)
    for start in [x + n * width for n, letter in enumerate(text.text) if letter.isalnum()]:
        yield [(round(start) + step, y) for step in range(int(width))]


def needed_letters(file, sheet):
    """Yields the points through each letter of the joints' numbers, and of the notes."""
    on_pieces = {element for piece, _, _ in pieces_on(sheet) for element in piece.iter()}
    for element, left, top in walk(sheet):
        turned = re.match(r"translate\((\S+) (\S+)\) rotate\(-90\)", element.get("transform", ""))
        if turned:
            # A joint's number is centered, and runs up the page.
            (name,) = element
            half = round(0.3 * float(name.get("font-size")) * len(name.text))
            baseline, start = left + int(turned[1]), top + int(turned[2]) + half
            for row in through_letters(name):
                yield [(file, baseline + y, start - x) for x, y in row]
        elif element.tag.endswith("}text") and element not in on_pieces:
            for row in through_letters(element):
                yield [(file, left + x, top + y) for x, y in row]


def check_without_grays(strength, *options):
    print("--ink", strength, *options, "without grays")
    _, sheets = save("Ann", "fell off a ladder", 2, *options, "--ink", strength)
    marks = marked(sheets)
    letters = [points for file, sheet in sheets.items() for points in needed_letters(file, sheet)]
    assert len(letters) > 700

    rows = [points for points, _ in marks] + letters
    seen = colors(sheets, [point for points in rows for point in points])
    assert_lines_look_right(marks, seen, shade_without_grays)
    for points in letters:
        shades = [shade_without_grays(seen[point]) for point in points]
        assert "black" in shades, f"the letter at {points[0]} doesn't print"


def colored_characters():
    """Yields every character that this machine has in a font of its own colors."""
    listed = subprocess.run(["fc-list", ":color=true", "charset"], check=True, capture_output=True)
    for first, last in re.findall(r"[= ](\w+)(?:-(\w+))?", listed.stdout.decode()):
        yield from map(chr, range(int(first, 16), int(last or first, 16) + 1))


def check_paled(names):
    """At 30%, nothing in a name on the card may be darker than black is."""
    cell, columns = 120, 40
    rows = []
    for index, name in enumerate(names):
        sheet = first_sheet_of(name, "ice", "--ink", 30)
        row = re.search(r"Property of</text>(.*?</text>)", sheet, re.S)
        x, y = index % columns * cell - 70, index // columns * cell - 250
        rows.append(f"<g transform='translate({x} {y})'>{row[1]}</g>")
    size = f"width='{columns * cell}' height='{(len(names) // columns + 1) * cell}'"
    grid = f"""<svg xmlns='http://www.w3.org/2000/svg' {size} font-family='Courier New, monospace'>
        <rect {size} fill='#fff'/>{"".join(rows)}</svg>"""
    darkest = ask_chromium(f"const cell = {cell};{DARKEST}", image(grid.encode()))
    assert darkest[0] < 255, "the grid is blank"
    strong = [name for name, value in zip(names, darkest) if value < 255 * 0.7 - 1]
    assert strong == [], f"these don't pale: {ascii(strong)}"


skip_without_chromium()

# Paler prints, with an emoji, whose colors are its font's.
check_colors(80)
check_colors(35, "--paper", "letter", "--extend", "1:3")
check_colors(1, "--preview", 2)
check_colors(50, "--preview", 2)
check_without_grays(1)
check_without_grays(69, "--paper", "letter", "--extend", "1:3")

# Each emoji by itself, since one that's known would pale its whole row. A keycap needs its digit.
check_paled(["A", "1\u20e3", *sorted(set(colored_characters()) - {" "})])
