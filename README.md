# Fold Once a Week

This program makes a paper leg for someone with a broken shin. The leg is absurdly long, because the
gap in its bone holds one pleat for each week of the recovery. The patient folds one pleat away each
week. At the last fold the two ends of the bone meet, and scraps of lettering join up to read
"Avoid ladders", or whatever caused it. You need a printer and scissors, and no glue.

## Making a leg
Build the program, and tell it whose leg it is, how it happened and how many weeks they've been
given.

    $ stet build
    $ tmp/main Ann "fell off a ladder" 6
    Saved 4 sheets in leg.
    It will read "Avoid ladders". To change that, use --avoid.

The folder `leg` now has four SVG files, from `sheet-1-of-4.svg` to `sheet-4-of-4.svg`, which make a
leg 1.1 m long. Open each one in a browser and print it sideways, on one side of the paper. Print
them all at the same scale. The instructions are on the first and last sheets.

Read that last line before you print. The program guesses what to avoid from the cause, and knows
only simple English phrases, so it can be wrong. For example, "a bad fall" gives "Avoid bads". To
choose the words yourself, use `--avoid`. Its text is taken as written, so leave out the word
"Avoid".

## The parts of the leg
You cut three kinds of **piece** out of the sheets: several strips, the foot and the lump. Solid
lines are cuts, dashes are valley folds, and dashes with dots are mountain folds.

- The **strips** join end to end to make the leg, from the knee down to the **foot**. At each
  **joint**, a tab on one piece goes through a slit in the next. Both have the joint's number.
- The **knee's card** is printed on the first strip. It has the name, the cause, the weeks and the
  seed. The **seed** is a number that decides the shape of the break, the sock and the reports.
- Each week is a Z-shaped **pleat**, with a valley fold in its middle and a mountain fold at its
  end. It shows tiny workers mending the bone, above the week's heading and a short report.
- The **flaps** are small triangles that are cut in both edges of a strip. You tuck a folded pleat's
  corners under a pair of them, to hold it shut.
- The **lettering** says what to avoid, on a ribbon. Most of it is divided into **scraps**, which
  lie between the pleats and close up as you fold. Pleats with no scrap between them stack on one
  another, and share their flaps.
- The **lower bone** is cut out of the last pleat, and stays attached at one end. The last fold
  slides it along until its jagged **teeth** meet those of the upper bone.
- The **pennants** are triangles of lettering that hang from the lower bone. They fill the gaps in
  the scraps, so the lettering isn't whole until the last fold.
- The **lump** is a bone-colored piece that locks the mended break. Each of its two heads goes
  through a slit in one of the bones.

Every cut and fold is marked, so the pennants' cuts and the last mountain fold leave thin lines
across the finished lettering.

All that is on a sheet but on no piece is called the **notes**. They are the instructions, and a
footer with the sheet's number, a key to the lines and a **label**, such as
`Ann, 6 weeks, seed 503505607`. Check that all your sheets have the same label before you cut. If
you lose a sheet, run the same command again. The label shows the seed whether or not you chose it,
and adding it to that command as `--seed` saves the same sheets.

## Options
| Option | What it does |
|-|-|
| `--avoid TEXT` | Says what the lettering tells you to avoid, in place of the guess. |
| `--extend FOLDS:TOTAL` | Saves strips that add weeks to the leg that you have, in place of a whole leg. |
| `--ink N` | Sets how strongly to print, from 1 to 100 percent. The default is 100. |
| `--out FOLDER` | Says where to save. Files there with the same names are replaced. |
| `--paper a4`, `--paper letter` | Sets the size of the sheets. The default is A4. |
| `--preview FOLDS` | Saves a picture of the assembled leg after that many folds, in place of the sheets. |
| `--seed N` | Chooses another break, sock and set of reports. The default comes from the name and the cause. |

A recovery can be any whole number of weeks from 1 to a billion. The program exits with 2 if the
command line is wrong, and with 1 if it can't save.

## Seeing it before you print
    $ tmp/main Ann "fell off a ladder" 6 --preview 6
    Saved leg/preview-6.svg.
    It will read "Avoid ladders". To change that, use --avoid.

A preview leaves out the lines for cuts and folds. It can show at most 5200 unfolded weeks, which
are the leg's weeks less its folds. A larger one is refused as a wrong command line, and no folder
or file is made.

## Saving ink
`--ink N` mixes each color with white. At 80, the skin's `#eeb287` becomes `#f1c19f`. Nothing moves
and no word changes, so one leg can have sheets of different strengths. A preview pales in the same
way, so you can choose before you print.

The cuts, the folds and the notes pale no further than 70%, and the joints' numbers don't pale at
all. So you can still identify, cut out and join any sheet, though the lines that the instructions
call black are then dark gray.

Everything else keeps fading, including the knee's card and the weeks' headings. You'll need to read
those if you add weeks, and on a very pale leg they may not print.

## If the doctor adds more weeks
Add `--extend FOLDS:TOTAL` to the original command, with the original `--seed` and `--avoid` if you
gave them. Here five weeks are folded, and the recovery is now eight weeks in all.

    $ tmp/main Ann "fell off a ladder" 6 --extend 5:8
    Saved 2 sheets in leg.
    Undo joint 4, and keep the foot and the lump. The new pleats are weeks 6 to 8.
    It will read "Avoid ladders". To change that, use --avoid.

Print these sheets at the same scale as before, at any ink. The first of them,
`extension-1-sheet-1-of-2.svg`, has the instructions.

1. Before you undo anything, do the check on that sheet. It says which weeks and seed the knee's
   card should show, and which week your leg should now end with. If any of those differs, correct
   the command. If your card is older and has no seed, compare an old label, or compare the new
   lower bone's teeth with the upper bone's.
2. Undo the joint at the start of the first new week. Keep the knee, every strip with a folded
   week's creases, the foot and the lump. Nothing that you keep is reprinted, recut or unfolded, so
   it still counts down to the old total.
3. Join the new strips in place of the others. The foot goes on last, whatever its number.

If it happens again, add another `--extend`, up to four in all, with the oldest first. Only the last
one's sheets are saved. Their label lists them all, as in
`Ann, 6 weeks, seed 503505607, extended 5:8 6:12`.

FOLDS can be from 0, or from the previous extension's FOLDS, to one less than the weeks that the leg
had until then. TOTAL has to be above those weeks, and at most a billion. With `--preview`, you get
the extended leg, after any number of folds up to the last TOTAL.

The program won't warn you of these three things:
- Neither the check nor the label shows that you forgot `--avoid`, so the new scraps could have
  other lettering than the kept ones.
- The check can't tell if an earlier extension's FOLDS is wrong, and then the teeth may not meet. So
  give the earlier extensions just as you did before.
- An extension adds no scraps, so a long or late one may stack more than 18 pleats under one pair of
  flaps. For example, `6 --extend 5:26` stacks 21. The sheets are still made, but those pleats may
  outgrow the flaps.

A recovery that's cut short needs no new paper. Just fold ahead.

## What you can rely on
Nobody has yet cut a leg out of real paper. It's meant to work for a recovery of up to two years.
Longer legs are still made, but their pleats may outgrow the flaps. Folded weeks pile up by about
0.2 mm each, so after a year the lower bone slopes down about 1 cm to meet the upper one.

### What's proved
These hold for the leg's measurements, for every length of recovery, any extensions and every broken
edge. They assume paper that has no thickness and is folded exactly, a week at a time from the knee.
They also assume that the code which lists the cuts and folds doesn't crash.

- **The bone mends on the last day.** Every fold shortens the gap, but the middles of the two ends
  stay at least 18 cm apart until the last fold. Then every corner of the lower bone's teeth lies on
  the matching corner of the upper bone's.
- **The lump locks it.** Each bone has a slit, at least 4 mm from its teeth and its sides. After the
  last fold the lump reaches exactly from one slit to the other. Its necks fit them, and its heads
  are too wide to slip back out.
- **Each fold hides its own week.** No two weeks share any paper. A fold lays the end of its week
  exactly on the start of it, so it hides nothing before that week, and what follows stays flat.
- **No folded pleat sticks out at the ankle.** Apart from the lower bone, each lies under what
  follows it, and ends at least 4 mm before the foot's piece narrows. That the strips keep their
  full width is only tested.
- **Every fold lands at a pair of flaps.** They are 6 mm long, and are cut no deeper than the skin.
  A tucked flap lies on flat paper, which also fills its hole.
- **The lettering joins up.** After the last fold, the scraps lie in order with no gap or overlap,
  and the pennants arrive at their places.
- **The pieces fit on the sheets.** Every strip has a place on exactly one sheet, at least 5 mm from
  any other strip, and none is longer than 26 cm. On either paper, every cut and fold is at least
  8 mm from the edge. So is the space for the label, which is at least 1 mm below every piece.
- **No crease runs through a joint or through the teeth.**
- **An extension fits what you keep.** It moves no kept crease, scrap or joint, and its sheets have
  only its new strips. The joint to undo lies beyond every folded week, 12 mm into the first new
  one.

These are proved of the options:
- An extension is accepted just when its FOLDS and TOTAL are in the ranges above, and there are
  fewer than four before it. Reading and counting the extensions is only tested.
- No preview is drawn with more unfolded weeks than the limit. That the limit is 5200, and that
  smaller previews are saved, is only tested.
- The arithmetic for `--ink` mixes each red, green or blue value with white, to the nearest whole
  number, and its gray for cuts and folds is at least 70% black.

The compiler also checks that the program reads no clock, no random source, no file and no setting
but its command line, and that only src/main.stet has input or output.

### What's only tested
The proofs are about where things belong, and not about what's printed there. So all the pictures
and words, turning them into SVG and saving the files are only tested. The tests join and fold whole
saved legs of up to 105 weeks, both plain and extended. Of longer legs, up to a billion weeks, they
read only a few sheets.

- **The printed leg works as the proofs say.** Its creases, teeth, tabs and lettering are printed at
  those measurements, and each crease is rightly marked as a valley or a mountain. No folded paper
  shows but the flaps, and all that they show, cover or uncover is plain skin.
- **You can build it from a black-and-white print.** Each kind of line looks like itself and no
  other, and each tab has the number of its slit. The notes and the joints' numbers can be read at
  any ink.
- **You can print a lost sheet again,** on either paper. The same command saves the same bytes, and
  a few sample legs have the same cuts, folds and pictures that earlier versions gave them.
- **`--ink` changes only colors,** and every color gets its mix, even an emoji's.
- **An extension's first sheet leads you to the right joint.** Its check passes the leg that it was
  made for, and fails one with another seed, other weeks or another last week. The kept strips' cuts
  and pictures stay the same, and no strip is kept needlessly.
- **A preview has the outline of the folded paper,** and is either saved whole or refused with its
  reason.
- **Any name, cause or lettering stays in its space,** and the label is whole and clear of all else.
- **The guess at what to avoid** is right for the simple phrases that were tried.

Chromium is the only viewer that has been tried, and the tests that need it are skipped on a machine
that lacks it.

## Working on the program
NOTES.md has the rules that a change has to keep. `stet prove` checks the proofs, and
`stet test --scripts` runs the tests. The top of src/main.tests says where each subject's tests are.
After `stet build`, slow/fold.sh folds more extended legs than those tests have time for.
