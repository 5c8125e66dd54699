# Notes

## What must always hold
1. At the last fold, and no sooner, the teeth of the break meet exactly, for any seed and any length
   of recovery. The lump then reaches from one bone's slit to the other's, and the scraps of
   lettering join up in order, with nothing missing or repeated.
2. Each fold puts all of its own week out of sight, front and back, across the whole width of the
   leg, and hides nothing of any other week. The lower bone and its pennants are meant to show.
   The flaps aren't part of a week. They, the corners that they cover and what their holes show are
   allowed, so long as all of it is plain skin and the outline is unchanged.
3. I can build it with scissors alone: every piece fits on its sheet, every tab has a slit, and no
   joint gets in the way of a fold. I never have to trim anything or make an extra fold. Real paper
   has to work for up to two years. A longer leg, or an extension that stacks more than 18 pleats
   under one pair of flaps, is made too, and has to be exact on paper of no thickness.
4. On a black-and-white printer, at any ink, I can tell a cut from a fold and one kind of fold from
   the other, and I can read the instructions and the joints' numbers.
5. I can print a lost sheet again, and it fits the pieces that I have. The same command makes the
   same leg, and `--ink 100` saves the same bytes as no `--ink`. Another ink or a later version
   changes no cut, fold, worker, report or lettering. Versions older than commit bbd5bb5 needn't
   fit.
6. From any one sheet I can read whose leg it is, its original weeks, its seed and every extension
   so far, and that label never lies on a piece.
7. A preview is either saved whole or refused with a reason, for any weeks and folds. It has the
   outline that the paper has after the same folds.
8. An extension never needs a kept piece to be reprinted, recut or unfolded, even one that an
   earlier version printed. I keep the knee, every strip with a folded week's creases, the foot and
   the lump. With those weeks left folded, the first new sheet lets me check its weeks and seed
   against my leg, and find its joint. Kept and new pieces make one leg that keeps all these rules.

## Other rules
### Words
- A name, a cause or a thing to avoid may be any text but a blank. Long text shrinks to fit, and
  letters that the typewriter font lacks are squeezed or stretched to its spacing.
- If a name's or a cause's first letter is right-to-left, all its rows run that way, flush left, on
  the knee's card and in the label. Digits and signs aren't letters. No other text is turned.
- If the guess finds no thing in the cause, as in "fell over", the lettering is "Avoid gravity". A
  few common culprits, such as "ladder" and "accident", take their plural with or without an "a". A
  cause that's all in capitals gets its culprit in capitals.
- The label's weeks, seed and extensions, and the seed on the knee's card, are always whole, in type
  that's no smaller than that of "1 to go." The label has those details in one size. Its name stays
  on one row, and accents that are piled higher than the row are cropped.
- The knee's card writes its weeks with commas, and an extension's check quotes them so. The check's
  other numbers, and the label's, have none.

### Weeks
- Every pleat shows all three jobs. The clot gives way to callus and then to bone as the weeks pass.
  An extension's works and reports carry on from the last kept week, so the new bone never shrinks.
- No report repeats within two years, counting kept weeks.
- An extension's first report begins "Sentence extended to 8 weeks.", with no commas in its TOTAL.
- Week three's report is the ceiling, unless it's the last week. If it's an extension's first, no
  report announces that extension.
- There are at most eight scraps, so that none is too thin to fold, and a recovery of more than
  seven weeks has stacked pleats. The scraps that an extension doesn't keep divide its weeks into
  stacks that differ by at most one pleat, with the last scrap after the last week. So its last
  pleat may share its flaps.
- New strips carry the remaining weeks in twos, with the last by itself. Weeks and joints are
  numbered on from the kept ones, the last tab says "foot", and "N to go" counts to TOTAL.

### Ink
- `--ink N` shows each red, green or blue value `v` as `255 - (255 - v) * N / 100`, give or take
  one. The joints' numbers, and "foot" on a tab, are `#77707f` at every strength. A preview has no
  lines, notes or joints' numbers, so all of it pales.
- A row of text with an emoji is paled by a CSS filter. A viewer that lacks those shows it at full
  strength. Signs such as © and ™ count, since Unicode lists them as emoji.

### Files
- A sheet's file name has the number of sheets in it. An earlier leg's sheets are left in the folder
  if it had another number of them.
- A preview is built in memory, at about 45 KB for each unfolded week. Sheets are saved one by one.
