#!/usr/bin/env python3
"""Builds the leg from the saved sheets as a person would, and folds it.

It knows nothing of the program's layout. It reads the printed lines, puts each tab through the next
slit, and mirrors the paper at each crease. Lengths are in tenths of a millimeter.
"""
import re
import sys
from bisect import bisect
from functools import cache, reduce
from math import cos, floor, sin, tau
from xml.etree import ElementTree

from paper import (
    assert_locks, corners, creases_in, extend_options, find, flap_cuts, join, lands, layers, lines,
    make_leg, moved, page_size, save, slits, windows,
)

# The lines along the leg on which it's looked at, from above the toes to below the thigh. They
# include one just inside each edge of the strips, and none runs through a corner.
ROWS = sorted(y + 0.5 for y in [*range(-900, 1100, 20), -1, 879])


def merged(spans):
    whole = []
    for left, right in sorted(spans):
        if whole and left <= whole[-1][1]:
            whole[-1] = (whole[-1][0], max(whole[-1][1], right))
        elif left < right:
            whole.append((left, right))
    return whole


def shared(these, those):
    return merged((max(a, c), min(b, d)) for a, b in these for c, d in those)


@cache
def across(*outline):
    """The stretches of each row that are inside the outline, in whole units."""
    crossings = {}
    for (a, b), (c, d) in zip(outline, outline[1:] + outline[:1]):
        for row in ROWS[bisect(ROWS, min(b, d)) : bisect(ROWS, max(b, d))]:
            crossings.setdefault(row, []).append(a + floor((c - a) * (row - b) / (d - b)))
    return {row: list(zip(sorted(xs)[::2], sorted(xs)[1::2])) for row, xs in crossings.items()}


def covered(parts):
    """The stretches of each row that these parts cover. A part is what its outlines share."""
    spans = {row: [] for row in ROWS}
    for part in parts:
        outlines = [across(*outline) for outline in part]
        for row in outlines[0]:
            spans[row] += reduce(shared, (outline.get(row, []) for outline in outlines))
    return {row: merged(spans[row]) for row in ROWS}


def fold(paper, pleats):
    """Folds these pleats, checks that they're out of sight, and returns the shape that's left.

    A pleat is its start, its valley and its mountain. The flaps are left to `tuck`.
    """
    creases = [crease for pleat in pleats for crease in pleat[1:]]
    place = cache(lambda x: lands(x, creases))
    halves = [half for pleat in pleats for half in (pleat[:2], pleat[1:])]
    ends = [float("-inf"), *(x for pleat in pleats for x in pleat[::2]), float("inf")]
    unfolded = merged(zip(ends[::2], ends[1::2]))

    shape = {}
    for row, spans in paper.items():
        face = [(place(left), place(right)) for left, right in shared(spans, unfolded)]
        xs = [x for span in face for x in span]
        assert xs == sorted(xs), f"fold {len(pleats)} hides more than its week, at y = {row}"
        shape[row] = merged(face)

        for half in halves:
            for left, right in shared(spans, [half]):
                under = [tuple(sorted((place(left), place(right))))]
                assert shared(under, shape[row]) == under, (
                    f"after fold {len(pleats)}, folded paper shows at y = {row}"
                )
    return shape


def tuck(flaps, creases, paper, shape):
    """Lifts each flap of a folded week to the top of its pile, and checks what it lies on."""
    for (tip, edge), (hinge, inner) in flaps:
        if not creases or hinge >= creases[-1]:
            continue
        left, right = lands(hinge, creases), lands(tip, creases)
        assert right - left == tip - hinge >= 50, "a flap is too small, or creased"

        # It holds down one flat sheet, from a mountain on, and no other flap is cut in that.
        piles = [layers(x, creases) for x in (left + 1, right - 1)]
        start, end = piles[0][-1] - 1, piles[1][-1] + 1
        assert start in creases[1::2] and end - start == tip - hinge, "a flap holds nothing down"
        assert not any(start <= other <= end for _, (other, _) in flaps)

        # Paper fills the hole that it leaves, and it doesn't stick out, so the outline is the same.
        for row in ROWS[bisect(ROWS, min(edge, inner)) : bisect(ROWS, max(edge, inner))]:
            assert shared([(start, end)], paper[row]) == [(start, end)]
            assert shared([(left, right)], shape[row]) == [(left, right)]


def box(x, y, width, height):
    return [(x, y), (x + width, y), (x + width, y + height), (x, y + height)]


def oval(x, y, x_radius, y_radius):
    turns = [step * tau / 32 for step in range(32)]
    return [(x + round(x_radius * cos(turn)), y + round(y_radius * sin(turn))) for turn in turns]


def painted(element, x, y, clips):
    """Yields each filled rectangle, ellipse and polygon, followed by the outlines that crop it."""
    x, y = moved(element, x, y)
    tag = element.tag.partition("}")[2]
    if tag in ("rect", "svg"):
        left, top, width, height = (int(element.get(key)) for key in ("x", "y", "width", "height"))
        clips = [box(left + x, top + y, width, height), *clips]
    if tag == "rect":
        yield clips
    elif tag == "ellipse":
        cx, cy, rx, ry = (int(element.get(key)) for key in ("cx", "cy", "rx", "ry"))
        yield [oval(cx + x, cy + y, rx, ry), *clips]
    elif tag == "path" and element.get("fill") != "none":
        if re.fullmatch(r"([ML]-?\d+ -?\d+)+Z?", element.get("d")):
            yield [corners(element, x, y), *clips]
    elif tag in ("g", "svg") and element.get("class") != "week":  # A week is drawn on its flesh.
        paths = {f"url(#{child.get('id')})": child[0] for child in element if child.get("id")}
        for child in element:
            clip = child.get("clip-path")
            yield from painted(child, x, y, [corners(paths[clip], x, y), *clips] if clip else clips)


def pictured(page):
    """The shape of the leg in a preview, on each row, as far as it's on the page."""
    leg = page[-1]
    x, y = moved(leg, 0, 0)
    page_edge = box(-x, -y, *page_size(page))
    return covered(painted(leg, -x, -y, [page_edge]))


def countdowns(weeks, extensions):
    """How many weeks each week says there are to go. A kept one says what it always did."""
    strips = []
    for folds, total in [(0, weeks), *extensions]:
        strips = [(held, printed_for) for held, printed_for in strips if held[0] <= folds]
        rest = range(1 + sum(len(held) for held, _ in strips), total)
        strips += [(rest[at : at + 2], total) for at in range(0, len(rest), 2)] + [([total], total)]
    return [total - week for held, total in strips for week in held]


class Leg:
    """A command's pieces, cut out and joined, with what's printed on them."""

    def __init__(self, command, extensions):
        self.command = [*command, *extend_options(extensions)]
        _, pieces, self.lump = make_leg(command, extensions)
        self.placed, self.doubled = join(pieces)
        self.valleys = creases_in(self.placed, ["valley"])
        self.mountains = creases_in(self.placed, ["mountain"])
        self.creases = [crease for pair in zip(self.valleys, self.mountains) for crease in pair]
        self.flaps = self.everywhere(flap_cuts)
        self.pictures = self.everywhere(windows, "week")
        self.scraps = self.everywhere(windows, "scrap")
        self.upper_teeth, _ = self.everywhere(lines, "bone")
        cuts = self.everywhere(lines, "cut")
        (self.tongue,) = [cut for cut in cuts if len(cut) > 2 and cut[0] != cut[-1]]

        # The lower bone isn't creased, so it moves as far as its root.
        self.slide = self.mountains[-1] - lands(self.mountains[-1], self.creases)

    def everywhere(self, look, *arguments):
        return [found for piece, x in self.placed for found in look(piece, *arguments, x)]

    def slid(self, points):
        """Where these points on the lower bone are after the last fold."""
        return [(x - self.slide, y) for x, y in points]

    def zigzag(self):
        """Where the pennants' cut edge is after the last fold."""
        return self.slid(self.tongue[1 + len(self.upper_teeth) : -1])


def check_creases(leg, weeks):
    assert len(leg.valleys) == len(leg.mountains) == weeks
    assert leg.creases == sorted(leg.creases), "valleys and mountains have to take turns"
    assert not any(left <= crease <= right for left, right in leg.doubled for crease in leg.creases)


def check_weeks(leg, to_go):
    """Each fold covers exactly its own week's picture, and lands where two flaps can hold it."""
    assert len(leg.pictures) == len(to_go)
    for week, (left, right, _, words) in enumerate(leg.pictures, 1):
        assert (f"{to_go[week - 1]} to go." if week < len(to_go) else "The last one.") in words
        done = leg.creases[: 2 * week]
        assert right == leg.mountains[week - 1] and lands(right, done) == lands(left, done)
        assert sum(lands(cut[1][0], done) == lands(right, done) for cut in leg.flaps) == 2


def check_preview(leg, folds, shape):
    _, saved = save(*leg.command, "--preview", folds)
    ((file, page),) = saved.items()
    assert file.name == f"preview-{folds}.svg"
    assert pictured(page) == shape, f"preview {folds} is wrong"


def check_folds(leg, weeks):
    """Across the whole width of the leg, each fold puts its own week out of sight, and no other."""
    flat = covered(lines(piece, "cut", x)[:1] for piece, x in leg.placed)
    pleats = list(zip((left for left, _, _, _ in leg.pictures), leg.valleys, leg.mountains))
    for folds in range(weeks + 1):
        shape = fold(flat, pleats[:folds])
        tuck(leg.flaps, leg.creases[: 2 * folds], flat, shape)

        # The preview has that shape. A long leg's previews are large, so only some are read.
        if weeks <= 8 or folds in (0, 1, weeks // 2, weeks - 1, weeks):
            check_preview(leg, folds, shape)


def check_teeth(leg):
    """The lower bone is joined at the last mountain, and its teeth slide onto the upper ones."""
    tongue, upper_teeth = leg.tongue, leg.upper_teeth
    assert tongue[0][0] == tongue[-1][0] == leg.mountains[-1] and min(tongue)[0] > leg.valleys[-1]
    assert len(upper_teeth) > 5 and max(upper_teeth)[0] < leg.pictures[0][0]
    assert leg.slid(tongue[1 : 1 + len(upper_teeth)]) == upper_teeth


def check_lump(leg):
    """The lump reaches from one bone's slit to the other's, with no slack."""
    upper_slit, lower_slit = slits(*leg.placed[0])[0], slits(*leg.placed[-2])[1]
    half_span = (lower_slit[0][0] - leg.slide - upper_slit[0][0]) / 2
    (edge,) = lines(leg.lump, "cut")
    for side, slit in [(-1, upper_slit), (1, lower_slit)]:
        neck = [y for x, y in edge if side * x == half_span]
        assert_locks(neck, [y for x, y in edge if side * x > half_span], slit)


def check_scraps(leg, lettering):
    """The scraps end up side by side, and every one puts its ribbon in the same place."""
    origin = reached = leg.scraps[0][0]
    for left, right, part, words in leg.scraps:
        assert words == lettering
        assert not any(left < end and start < right for start, end, _, _ in leg.pictures)
        assert lands(left, leg.creases) == reached == origin + part
        reached = lands(right, leg.creases)
    assert reached - origin == int(find(leg.placed[0][0], "scrap")[0][0][0][0].get("width"))


def check_pennants(leg, lettering):
    """The pennants arrive on that same ribbon, and fill the gaps in the scraps."""
    origin, zigzag = leg.scraps[0][0], leg.zigzag()
    ((left, right, part, words),) = leg.everywhere(windows, "pennants")
    assert left - leg.slide == origin + part and words == lettering

    # Every scrap is level with them, and has the same ribbon, letter for letter.
    ((pennants, x, level),) = leg.everywhere(find, "pennants")
    ribbon = [ElementTree.tostring(part) for part in pennants[0]]
    for scrap, _, y in leg.everywhere(find, "scrap"):
        *drawing, gaps = scrap[0]
        assert y == level and [ElementTree.tostring(part) for part in drawing] == ribbon
        top, height = (int(scrap[0].get(key)) for key in ("y", "height"))
        assert top == int(drawing[1].get("y")) and top + height == max(y for _, y in zigzag)

        # The pennants are cut to the very gaps that are left for them.
        assert corners(gaps, origin, y) == zigzag

    # They have their lettering all the way across, and only what's around them is painted out.
    assert (left - leg.slide, right - leg.slide) == (zigzag[0][0], zigzag[-1][0])
    assert corners(pennants[1], x - leg.slide, level) == zigzag


def check(lettering, name, cause, original_weeks, *options, extensions=()):
    print(name, cause, original_weeks, *options, *extensions)
    leg = Leg([name, cause, original_weeks, *options], extensions)
    to_go = countdowns(original_weeks, extensions)
    check_creases(leg, len(to_go))
    check_weeks(leg, to_go)
    check_folds(leg, len(to_go))
    check_teeth(leg)
    check_lump(leg)
    check_scraps(leg, lettering)
    check_pennants(leg, lettering)


for weeks in [*range(1, 21), 52, 105]:
    for seed, paper in [(weeks, "a4"), (-7 * weeks, "letter")]:
        check("Avoid ladders", "Ann", "fell off a ladder", weeks, "--seed", seed, "--paper", paper)

check("Avoid ladders", "Ann", "fell off a ladder", 6)
check("Avoid ice", "Bo", "slipped", 1, "--avoid", "ice", "--paper", "letter")
check("Avoid buses", "Cy", "hit by a bus", 52, "--seed", 7)
check("Avoid car accidents", "Ann", "car accident", 6)
check("Avoid skiing accidents", "Di", "skiing accident", 12, "--paper", "letter")
check("Avoid skiing accidents", "Di", "a skiing accident", 7)

# Every way to add one, two or five weeks to a short recovery. slow/fold.sh asks for longer ones.
longest = int(sys.argv[1]) if sys.argv[1:] else 3
for weeks in range(1, longest + 1):
    for folds in range(weeks):
        for total in (weeks + 1, weeks + 2, weeks + 5):
            check("Avoid ice", "Bo", "ice", weeks, "--seed", total, extensions=[(folds, total)])

for weeks, *extensions in [
    (6, (5, 8)),
    (6, (3, 12)),
    (6, (5, 8), (6, 12)),
    (1, (0, 2), (1, 3), (2, 4), (3, 5)),
    (2, (0, 3), (0, 4), (0, 5), (0, 6)),
    (7, (1, 9), (2, 12), (5, 13), (9, 20)),
    (52, (25, 60), (59, 104)),
]:
    check("Avoid ladders", "Ann", "fell off a ladder", weeks, extensions=extensions)
check("Avoid ice", "Bo", "slipped", 1, "--avoid", "ice", "--paper", "letter", extensions=[(0, 2)])
