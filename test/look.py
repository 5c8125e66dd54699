#!/usr/bin/env python3
"""Has Chromium draw the saved sheets, and looks at their cuts, folds and flaps."""
from browser import skip_without_chromium
from paper import creases_in, flap_cuts, join, lands, layers, make_leg, pieces_on
from printer import SKIN, assert_lines_look_right, colors, gray_level, marked


def shade(color):
    """How a color prints in black and white. Even the pictures' darkest ink is only gray."""
    level = gray_level(color)
    return "black" if level < 32 else "white" if level > 240 else "gray"


def inside_flap(cut):
    """Yields each point of a flap that's clear of the lines, measured from its hinge."""
    (tip, edge), (hinge, inner) = cut
    size, depth = tip - hinge, abs(inner - edge)
    for past in range(6, size, 2):
        for down in range(6, depth * (size - past - 9) // size, 2):
            yield past, edge + (down if inner > edge else -down)


def at_flaps(sheets, pieces):
    """Tucks each fold in turn. Yields the points that the flaps then show, cover or uncover."""
    placed, _ = join(pieces)
    printed_at = {
        piece: (file, x, y) for file, sheet in sheets.items() for piece, x, y in pieces_on(sheet)
    }
    creases = creases_in(placed)

    for cut in [cut for piece, x in placed for cut in flap_cuts(piece, x)]:
        hinge, stretches = cut[1][0], set()
        for done in (creases[:count] for count in range(2, len(creases) + 1, 2)):
            if hinge < done[-1]:
                # The flap goes on top of the pile, and its hole shows the layer that was next.
                pile = layers(lands(hinge, done) + 1, done)
                above = pile[pile.index(hinge + 1) + 1]
                stretches |= {(hinge, 1), (pile[-1] - 1, 1), (above + 1, -1)}
        assert stretches, "a flap is never used"

        for start, direction in stretches:
            piece, place = [found for found in placed if found[1] < start + direction][-1]
            file, left, top = printed_at[piece]
            for past, y in inside_flap(cut):
                yield file, left + start + direction * past - place, top + y


def check(name, cause, weeks, *options, extensions=()):
    print(weeks, *options, *extensions)
    sheets, pieces, _ = make_leg([name, cause, weeks, *options], extensions)
    marks = marked(sheets)
    tucked = list(at_flaps(sheets, pieces))
    assert len(tucked) > 400 * weeks
    seen = colors(sheets, [point for points, _ in marks for point in points] + tucked)

    assert_lines_look_right(marks, seen, shade)
    for point in tucked:
        assert seen[point] == SKIN, f"a flap shows, covers or uncovers more than skin, at {point}"


skip_without_chromium()

check("Bo", "slipped", 1, "--paper", "letter")
check("Ann", "fell off a ladder", 2)
check("Ann", "fell off a ladder", 6)
check("W" * 300, "fell over " * 300, 9, "--avoid", "█" * 40, "--paper", "letter")
check("Cy", "hit by a bus", 105)
check("Ann", "fell off a ladder", 6, extensions=[(3, 8), (7, 12)])
check("Bo", "slipped", 1, "--paper", "letter", extensions=[(0, 2)])
