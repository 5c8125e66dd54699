# Fold Once a Week

Makes SVG sheets for an absurdly long paper leg with a broken shin. The gap in the bone holds one
pleat for each week of recovery, with its workers and its report. Fold one away each week. At the
last fold the teeth of the break meet, a bone-colored lump locks them, and scraps of lettering join
to read "Avoid ladders". You need scissors, and no glue.

    stet build
    tmp/main Ann "fell off a ladder" 6

That saves four sheets in ./leg, for a leg 1.1 m long. Open each in a browser and print it sideways,
on one side, all at the same scale. The instructions are on the first and last sheets. Solid lines
are cuts, dashes are valley folds, and dashes with dots are mountain folds.

Below its pieces, every sheet has a label such as `Ann, 6 weeks, seed 503505607`. Check that the
labels agree before you cut. The seed is the one in use, whether you gave it or not, and adding it
to the same command as `--seed` saves the same sheets. It's on the knee's card too.

    tmp/main Bob "it's a long story" 12 --avoid "Kevin" --paper letter --seed 7 --out bob
    tmp/main Ann "fell off a ladder" 6 --preview 6

| Option | |
|-|-|
| `--avoid TEXT` | What the lettering says to avoid. Otherwise it's guessed from the cause, and the guess is printed. |
| `--extend FOLDS:TOTAL` | In place of a whole leg, saves strips that add weeks to the one you have. See below. |
| `--ink N` | How strongly to print, in percent, from 1 to 100, which is the default. See below. |
| `--paper a4`, `--paper letter` | The size of the sheets, which is A4 by default. |
| `--seed N` | Another break, sock and set of reports. By default it comes from the name and the cause. |
| `--out FOLDER` | Where to save. Files with the same names are replaced. |
| `--preview FOLDS` | In place of the sheets, saves a picture of the assembled leg after that many folds. |

The guess at what to avoid knows only simple English phrases, and can be wrong. Read it before you
print, and use `--avoid` if need be. For example, "a bad fall" needs it, as the guess is "bads".
`--avoid` is taken as written, so leave out the word "Avoid".

A preview can show at most 5200 unfolded weeks, that is, WEEKS or the last TOTAL, less its folds. A
larger one is refused as a wrong command line, and no folder or file is made. Sheets are made for up
to a billion weeks.

Every cut and fold is marked, so on paper the pennants' cuts and the last mountain leave thin lines
across the finished lettering. The preview leaves those lines out.

It exits with 2 for a wrong command line, and with 1 if it can't save.

## To save ink
`--ink N` mixes each color with white. At 80, the skin's `#eeb287` becomes `#f1c19f`. Nothing moves
and no word changes, so one leg can have sheets of different strengths, and an extension needn't
match. A preview pales in the same way, so you can choose before you print.

    tmp/main Ann "fell off a ladder" 6 --ink 80 --preview 0
    tmp/main Ann "fell off a ladder" 6 --ink 80

The cuts, the folds, the instructions with their pictures, and the footer, with its label, sheet
number and key, pale no further than 70%. The joints' numbers don't pale at all. So you can still
identify, cut out and join any sheet. The lines that the instructions call black are then dark gray.
All else keeps fading, including the knee's card and the weeks' headings, which you'll need to read
if you add weeks.

## If the doctor adds more weeks
Add `--extend FOLDS:TOTAL` to the original command. With five weeks folded, and now eight in all:

    tmp/main Ann "fell off a ladder" 6 --extend 5:8

That saves `extension-1-sheet-1-of-2.svg` and one more, and says which joint to undo. Keep the knee,
every strip with a folded week's creases, the foot and the lump. The new strips replace the others,
and the foot goes on last, whatever its number. The first sheet shows how, and says where to find
the joint, which is at the start of the first new week. Print at the same scale as before. Nothing
that you keep is reprinted, recut or unfolded, so it still counts down to the old total.

An extension needs the original `--seed` and `--avoid`, if you gave them. The label doesn't give the
lettering away, so it won't show that you forgot `--avoid`.

Before you undo anything, do the check on that sheet. It says which weeks and seed the knee's card
should show, and which week your leg should now end with. If any differs, correct the command. If
your card is older and has no seed, compare an old label, or the new lower bone's teeth with the
knee's.

If it happens again, add another, up to four in all, oldest first. Only the last one's sheets are
saved. Their label has them all, as in `Ann, 6 weeks, seed 503505607, extended 5:8 6:12`. Give
the earlier ones just as you did before, since the check can't tell if their FOLDS are wrong.

    tmp/main Ann "fell off a ladder" 6 --extend 5:8 --extend 6:12

FOLDS can be from 0, or from the previous extension's, to one less than the weeks that the leg had
until then. TOTAL has to be above those weeks, and at most a billion. With `--preview`, you get the
spliced leg, after any number of folds up to the last TOTAL.

An extension adds no scraps of lettering, and pleats with no scrap between them share their flaps.
So a long or late one may stack more than 18 pleats under one pair of flaps. For example,
`6 --extend 5:26` stacks 21. The sheets are still made, with no warning, but those pleats may
outgrow the flaps.

A recovery that's cut short needs no new paper. Just fold ahead.

## How the paper works
- Strips join by an eared tab through a slit.
- Each week is a Z-shaped pleat. Its corners tuck under two snipped flaps, which hold it shut.
- The scraps left between the pleats carry most of the lettering.
- The lower bone is a tongue, cut out of the last pleat. The last fold slides it over the scraps to
  the upper bone, and the pennants that hang from it fill the gaps in the lettering.
- The last pleat is the deepest, so the shin keeps its full width past it, onto the foot's piece.

## What's proved
These hold for the leg's measurements, for every length of recovery, any extensions and every broken
edge, on paper that has no thickness and is folded exactly, a week at a time from the knee.
- Every fold shortens the gap in the bone, but the two ends' middles stay at least 18 cm apart until
  the last. Then every corner of the lower bone's edge lies on the matching corner of the upper's.
- No two weeks share any paper. Each fold lays the end of its week exactly on the start of it, so it
  hides that week and nothing before it, and what follows stays flat.
- No folded pleat sticks out at the ankle. Apart from the lower bone, each lies under what follows
  it, and ends at least 4 mm before the foot's piece narrows. That the strips keep their full width
  is only tested.
- After the last fold, the scraps of lettering lie in order, with no gap or overlap, and the
  pennants arrive at their places.
- No strip is longer than 26 cm, and no crease runs through a joint or through the teeth.
- Each bone has a slit, at least 4 mm from its teeth and its sides. After the last fold the lump
  reaches exactly from one slit to the other. Its necks fit them, and its heads are too wide to slip
  back out.
- Every week's mountain fold lands at two 6 mm flaps, which are snipped no deeper than the skin. A
  tucked flap lies on flat paper, which also fills its hole.
- An extension moves no kept crease, scrap of lettering or joint, and the joint to undo lies beyond
  every folded week, 12 mm into the first new one. That the sheet names that week, that the kept
  strips' other cuts stay the same, and that no strip is kept needlessly, is only tested.
- Every strip has a place on exactly one sheet, at least 5 mm from any other strip. An extension's
  sheets have only its new strips.
- On either paper, every cut and fold is at least 8 mm from the edge. So is the space for the label,
  which is at least 1 mm below every piece.

The proofs are about where things belong, and not about what's printed there. So these are only
tested:
- That the creases, the cut around the lower bone and the joints' tabs are printed at those
  measurements, and that each crease is marked rightly as a valley or a mountain.
- All the pictures and words, including the upper teeth, the lettering, the label, the joints'
  numbers, the plain skin at the flaps and the kept strips' pictures.
- Turning all that into SVG, and saving every sheet.

The proofs also assume that the code which lists the cuts and folds doesn't crash.

These are proved of the options:
- An extension is accepted just when its FOLDS and TOTAL are in the ranges above, and there are fewer
  than four before it. Reading and counting the extensions is only tested.
- No preview is drawn with more unfolded weeks than the limit. That the limit is 5200, and that
  smaller previews are saved, is only tested.
- The arithmetic for `--ink` mixes each red, green or blue value with white, to the nearest whole
  number, and its gray for cuts and folds is at least 70% black. That every color in a file gets its
  mix, and that nothing else changes, is only tested.

The compiler checks that the program reads no clock, no random source, no file and no setting but
its command line, and that only src/main.stet has input or output. That the same command always
saves the same bytes is only tested.

## What's only tested
These read sheets back from their SVG, for generated seeds and lengths of up to a billion weeks.
They take each leg's first sheet, its last two, and one more.
- The sheets have the very lines that the proofs are about, in their places, and the lower teeth are
  cut to match the painted upper ones.
- A piece's lines are painted after its picture, and the key calls each pattern what this page does.
- Each tab has the number of its slit, and the joints count up from 1. An extension's count on from
  the kept ones, and its last tab says "foot".
- The knee's card has the whole seed. An extension's check passes the leg that it was made for, and
  fails one with another seed, other weeks or another last week.
- A sheet is the same on either paper, apart from its margins.
- At any `--ink`, a sheet or a preview differs only in its colors, and each is mixed as above. The
  words of the instructions, the joints' numbers and the footer stay darker than mid-gray.
- For any name, the label is whole, inside the margins, and clear of the pieces and all other text.

test/fold.py joins and folds whole saved legs from their printed lines, for 1 to 20, 52 and 105
weeks. It also splices 26 legs, with one to four extensions, from each command's own sheets, and
checks them in the same way. slow/fold.sh does that for 90 more.
- It finds each joint to undo from the words on the sheet, and the folds mustn't hide it.
- It checks the teeth, each week, the scraps, the pennants and their gaps, the tabs and the lump,
  and that no two pieces overlap on a sheet.
- No folded paper shows but the flaps, and no other week is covered but by them, after every fold.
  That's checked along both edges and every 2 mm across the leg. Tucking doesn't change the outline.
- The preview has the folded paper's outline: after every fold for up to 8 weeks, and at five stages
  of each longer leg.

test/look.py has Chromium draw five legs, of 1 to 105 weeks, and two spliced ones. It's skipped if
there's no Chromium.
- Every line can be seen from end to end, and in gray it looks like its own kind and no other.
- All that a tucked flap shows, covers, or uncovers from behind is plain skin.
- On another leg, text in letters that the typewriter font lacks stays on its cards.
- On five more, with long or odd names or four extensions, the label's ink is inside the margins and
  touches nothing.
- At four strengths of ink, each flat color shows within one of its mix, even an emoji's. At 1 and
  69, with every dot made black or white, each line looks like its kind, and every letter of the
  instructions, the joints' numbers and the footer shows.

test/words.py has Chromium show names and causes, and is skipped in the same way.
- Their rows run the way of their first letter, and stay in their space on the card and the label.
- Every character of the machine's color fonts pales with `--ink`.

Other tests cover:
- That nothing but a cut or a fold is pure black or dashed.
- That the same command saves the same bytes, on every sheet of four legs, and that one command's
  break is the one that it has always had.
- That every cut and fold of four legs is where earlier versions printed it.
- That three legs, an extension and two previews have the workers, reports, lettering and other
  pictures that earlier versions drew, apart from the knee's card and the joints' numbers.
- That `--ink 100` saves the same bytes as no `--ink`.
- That an extension spreads its scraps evenly, its new bone never shrinks, and no report repeats
  within two years.
- That any name, cause or culprit stays on its card or ribbon, whatever font shows it.
- That in the last weeks of a recovery of any length, the preview runs unbroken from thigh to ankle.
- That for any weeks and folds, a preview is either saved whole or refused with its reason.
- The guess at what to avoid, the reports, the workers, and the rest of the preview.

Nobody has yet cut one out of real paper. Folded weeks pile up by about 0.2 mm each, so after a year
the lower bone slopes down about 1 cm to meet the upper one. It's meant to work in real paper for up
to two years. Longer legs are still made, and still exact on paper of no thickness, but their pleats
may outgrow the flaps. So may those of an extension that stacks more than 18.
