# Notes

## Open questions
- Do the corner flaps break rule 2? They're snipped from the first 6 mm of a pleat, and lie on top
  of the fold to hold it shut with no glue. Where the next week has no flaps of its own, they cover
  its first two corners, and from behind, their holes can show two corners of the folded week. All
  of that is plain skin, and the outline doesn't change, so it's taken as part of the leg and not of
  a week. Avoiding it would take another kind of catch.
- How long a recovery has to work in real paper? The flaps are 6 mm long, and the pleats that share
  a pair pile up by about 0.2 mm each. That's 2 mm at a year, 3.5 mm at two, and the whole flap at
  about three and a half. Longer legs are made all the same. They'd need larger or more flaps.
- May lines cross the finished lettering? The pennants' cuts and the last mountain each leave a
  stripe of up to 0.4 mm on it, which the preview doesn't show. It can still be read. The mountain
  could skip the ribbon as the others do, but would then be unmarked beside the lower bone.
- Should the guess know more English, or fall back on "gravity" when it's unsure? It takes the last
  word of a phrase for its noun, so "a tall, wobbly ladder" gives "talls", "a bad fall" gives
  "bads", "a ladder twice" gives "ladder twices" and "fell awkwardly" gives "awkwardly". It's left
  as a guess that `--avoid` overrules.

## What must always hold
1. At the last fold, and no sooner, the teeth of the break meet exactly, for any seed and any length
   of recovery. The tab then reaches from one slit to the other.
2. Each fold puts all of its own week out of sight, front and back, across the whole width of the
   leg, and hides nothing of any other week. The lower bone and its pennants are meant to show.
3. After the last fold the scraps of lettering join up in order, with nothing missing or repeated.
4. I can build it with scissors alone: every piece fits on its sheet, every tab has a slit, and no
   joint gets in the way of a fold. I never have to trim anything or make an extra fold.
5. I can tell a cut from a fold, and one kind of fold from the other, on a black-and-white printer.
6. The same command makes the same leg, so I can print a lost sheet again.
7. The preview has the outline that the paper has after the same folds.
8. Pieces that I printed with an earlier version fit those that the same command prints now.
9. From any one sheet I can read whose leg it is, its weeks and its seed, and that label never lies
   on a piece.
10. A preview is either saved whole or refused with a reason, for any weeks and folds.

## Other rules
- A recovery is any whole number of weeks from 1 to a billion.
- Every pleat shows all three jobs. The clot gives way to callus and then to bone as the weeks pass.
- A name, a cause or a thing to avoid may be any text but a blank. Long text shrinks to fit.
  Letters that the typewriter font lacks are squeezed or stretched to its spacing.
- If the guess finds no thing in the cause, as in "fell over", the advice is "Avoid gravity".
- A few common culprits, such as "ladder" and "accident", take their plural with or without an "a".
- A cause that's all in capitals gets its thing to avoid in capitals.
- Week three's report is always the ceiling, unless it's the last week. No report repeats within two
  years.
- There are at most eight slices of lettering, so that none is too thin to fold. In a recovery of
  more than seven weeks, some pleats therefore stack on the one before, and share its flaps.
- A sheet's label is at least 8 mm from the paper's edges, and clear of the instructions, the
  sheet's number and the key. Its weeks and seed are always whole, with no commas in them, in type
  no smaller than that of "1 to go." Its name stays on one row, and accents that are piled higher
  than the row are cropped.
- A sheet's file name has the number of sheets in it. An earlier leg's sheets are left in the
  folder if it had another number of them.
- A preview is built in memory, at about 45 KB for each unfolded week. Sheets are saved one by one.
