"""Reads the saved sheets, cuts their pieces out and joins them, for the scripts beside it.

It knows nothing of the program's layout. Lengths are in tenths of a millimeter.
"""
import os
import re
import subprocess
from pathlib import Path
from tempfile import mkdtemp
from xml.etree import ElementTree

PRINTER_MARGIN = 80
PIECE_KINDS = ("strip", "foot", "lump")


def run(*arguments):
    command = [os.environ["PROGRAM"], *map(str, arguments)]
    return subprocess.run(command, check=True, stdout=subprocess.PIPE).stdout.decode()


def save(*arguments):
    """Runs the command with a fresh folder. Returns what it said, and each file with its page."""
    folder = Path(mkdtemp(dir="."))
    said = run(*arguments, "--out", folder)
    return said, {file: ElementTree.parse(file).getroot() for file in sorted(folder.iterdir())}


def first_sheet_of(name, cause, *options):
    """The SVG with the knee's card. It reuses one folder, as it's called for a thousand names."""
    run(name, cause, 1, "--avoid", "ice", *options)
    return Path("leg/sheet-1-of-3.svg").read_text("utf-8")


def moved(element, x, y):
    move = re.fullmatch(r"translate\((-?\d+) (-?\d+)\)", element.get("transform", ""))
    return (x + int(move[1]), y + int(move[2])) if move else (x, y)


def corners(path, x, y):
    return [(int(a) + x, int(b) + y) for a, b in re.findall(r"[ML](-?\d+) (-?\d+)", path.get("d"))]


def walk(element, x=0, y=0):
    """Yields the element and all inside it, each with how far it has been moved."""
    x, y = moved(element, x, y)
    yield element, x, y
    for child in element:
        yield from walk(child, x, y)


def find(root, kind, x=0, y=0):
    return [found for found in walk(root, x, y) if found[0].get("class") == kind]


def lines(root, kind, x=0, y=0):
    return [corners(*found) for found in find(root, kind, x, y)]


def slits(piece, x):
    return [cut for cut in lines(piece, "cut", x) if len(cut) == 2 and cut[0][0] == cut[1][0]]


def flap_cuts(piece, x):
    """Each runs from the edge of the strip to the inner end of its flap's hinge."""
    return [cut for cut in lines(piece, "cut", x) if len(cut) == 2 and cut[0][0] != cut[1][0]]


def windows(piece, kind, x):
    """Yields where each cropped picture lies, and which part of its drawing it shows."""
    for group, dx, _ in find(piece, kind, x):
        left, width = int(group[0].get("x")), int(group[0].get("width"))
        yield dx + left, dx + left + width, left, " ".join(" ".join(group.itertext()).split())


def page_size(page):
    return [int(length) for length in page.get("viewBox").split()[2:]]


def pieces_on(sheet):
    """Each piece, with where it lies on the sheet."""
    return [found for kind in PIECE_KINDS for found in find(sheet, kind)]


def cut_out(sheets):
    pieces = {kind: [] for kind in PIECE_KINDS}
    for sheet in sheets.values():
        width, height = page_size(sheet)
        boxes = []
        for piece, x, y in pieces_on(sheet):
            xs, ys = zip(*(point for cut in lines(piece, "cut", x, y) for point in cut))
            assert PRINTER_MARGIN <= min(xs) and max(xs) <= width - PRINTER_MARGIN
            assert PRINTER_MARGIN <= min(ys) and max(ys) <= height - PRINTER_MARGIN
            for left, right, top, bottom in boxes:
                assert right < min(xs) or max(xs) < left or bottom < min(ys) or max(ys) < top
            boxes.append((min(xs), max(xs), min(ys), max(ys)))
            pieces[piece.get("class")].append(piece)
    return pieces


def joint_numbers(piece):
    """What a strip's tab says, and then its lap."""
    return [text for text in piece.itertext() if re.fullmatch(r"joint \d+|foot", text)]


def extend_options(extensions):
    return [word for folds, total in extensions for word in ("--extend", f"{folds}:{total}")]


def joint_to_undo(first_sheet, pieces, folds):
    """Finds a joint as an extension's first sheet says to, with these weeks left folded."""
    told = re.search(r"start of week (\d+)", " ".join(" ".join(first_sheet.itertext()).split()))
    assert told, "the sheet doesn't say where its joint is"
    placed, _ = join(pieces)
    pictures = [found for piece, x in placed for found in windows(piece, "week", x)]
    start, end, _, _ = pictures[int(told[1]) - 1]
    seams = [slits(piece, x)[0][0][0] for piece, x in placed[1:]]
    (seam,) = [x for x in seams if start <= x < start + (end - start) / 4]

    creases = creases_in(placed)[: 2 * folds]
    assert layers(lands(seam, creases), creases)[-1] == seam, "the joint is folded out of sight"
    return 1 + seams.index(seam)


def make_leg(command, extensions):
    """Prints a leg, and splices in each extension where its first sheet says to.

    Returns every sheet, the pieces from the knee to the foot, and the lump.
    """
    _, sheets = save(*command)
    pieces = cut_out(sheets)
    strips, (foot,), (lump,) = pieces["strip"], pieces["foot"], pieces["lump"]
    for count, (folds, _) in enumerate(extensions, 1):
        said, saved = save(*command, *extend_options(extensions[:count]))
        sheets.update(saved)
        first_sheet, new = next(iter(saved.values())), cut_out(saved)
        joint = joint_to_undo(first_sheet, [*strips, foot], folds)
        assert f"Undo joint {joint}," in said, "the sheet and the command name different joints"
        kept_weeks = [len(lines(strip, "valley")) for strip in strips[:joint]]
        assert sum(kept_weeks) >= folds, "a folded week is replaced"
        assert joint == 1 or sum(kept_weeks[:-1]) < folds, "an unfolded strip is kept"

        strips = strips[:joint] + new["strip"]
        assert new["foot"] == new["lump"] == [] and joint_numbers(strips[-1])[0] == "foot"
        for number, (before, after) in enumerate(zip(strips, strips[1:]), 1):
            assert joint_numbers(before)[0] == joint_numbers(after)[1] == f"joint {number}"
    return sheets, [*strips, foot], lump


def assert_locks(neck, head, slit):
    (_, top), (_, bottom) = slit
    assert top < min(neck) and max(neck) < bottom, "the neck doesn't fit its slit"
    assert min(head) < top - 20 and max(head) > bottom + 20, "the head would slip out"


def join(pieces):
    """Returns each piece with its place, and the stretches where a joint doubles the paper."""
    placed, doubled = [(pieces[0], 0)], []
    for piece in pieces[1:]:
        outline = lines(placed[-1][0], "cut", placed[-1][1])[0]
        shoulder = max(x for x, y in outline if y == 0)
        neck = sorted(y for x, y in outline if x == shoulder)[1:-1]
        slit = slits(piece, 0)[0]
        assert_locks(neck, [y for x, y in outline if x > shoulder], slit)
        place = shoulder - slit[0][0]
        placed.append((piece, place))
        doubled.append((min(lines(piece, "cut", place)[0])[0], max(outline)[0]))
    return placed, doubled


def creases_in(placed, kinds=("valley", "mountain")):
    """Where the joined leg is creased, from the knee on."""
    found = [line for piece, x in placed for kind in kinds for line in lines(piece, kind, x)]
    return sorted({line[0][0] for line in found})


def lands(x, creases):
    """Where the paper at x ends up, by walking along it and turning back at each crease."""
    here, direction, walked = 0, 1, 0
    for crease in creases:
        if crease >= x:
            break
        here, direction, walked = here + direction * (crease - walked), -direction, crease
    return here + direction * (x - walked)


def layers(x, creases):
    """The places along the flat leg that end up at x, from the bottom of the pile to the top."""
    found, here, direction, walked = [], 0, 1, 0
    for crease in [*creases, float("inf")]:
        if 0 <= (x - here) * direction <= crease - walked:
            found.append(walked + (x - here) * direction)
        here, direction, walked = here + direction * (crease - walked), -direction, crease
    return found
