# Reviews

## 2027-01-07, at d7ca82d
Two bugs were found. Nothing was tried on real paper or a real printer.

### Bugs, worst first
**1. An extension says to find its joint by counting joints that are folded out of sight.**

    tmp/main Ann "fell off a ladder" 52 --extend 3:60

- Right answer: a way to find the joint with every folded week left folded, since an extension never
  needs a kept piece to be unfolded (NOTES.md, rule 11).
- What it did: the first sheet says "Undo joint 3. Count the joints from the knee. Leave every folded
  week folded." With the saved sheets joined and three weeks folded, by test/paper.py, the joints
  that show are 3, 4, 5 and so on from the front, and 1, 3, 4 and so on from behind. So counting to
  three leads to joint 5, or to joint 4. A joint's numbers are hidden until it's undone.
- README.md's `6 --extend 5:8` says to undo joint 4, when just two joints show on either side. With
  `52 --extend 26:60`, joint 14 is the first that shows from the front.
- A careful user can still work it out from the first new week, or from the number on a tab that
  they've pulled out.

**2. `--ink` leaves a few emoji at full strength.** This is a small one.

    tmp/main "Ann ㊗" "fell off a ladder" 6 --ink 30

- Right answer: the emoji's red, `#f44336`, shows as `#fcc7c3`, give or take one. NOTES.md says that
  every color is mixed, "even in an emoji".
- What it did: in Chromium with Noto Color Emoji, it's still `#f44336` on sheet 1's card. ㊙, 〽 and
  〰 aren't paled either, and nor is any of the four in a preview's lettering. These are the bare
  U+3297, U+3299, U+303D and U+3030. With U+FE0F after it, ㊗ is paled rightly.

### For the owner to decide
- **Should the label say what the lettering reads?** Print `Ann "fell off a ladder" 6 --avoid Kevin`,
  and weeks later forget the `--avoid` when adding `--extend 3:8`. The labels agree, which is the
  check that README.md asks for, but the slices are half "Avoid Kevin" and half "Avoid ladders". Only
  the command's last line gives it away.
- **Should the command warn when an extension stacks more than 18 pleats?** `6 --extend 5:26` puts 21
  under one pair of flaps, and `12 --extend 11:30` puts 19. README.md says that those may outgrow the
  flaps, but neither the output nor the sheets say which extensions do it.
- **Should the instructions and the joints' numbers have a floor of ink?** At `--ink 10` they're
  `#ebeaed` and `#f1f1f2` on white, and barely show on a screen. Cuts stay at `#4c4c4c`, where the
  ticket's formula gives `#e6e6e6`. This is NOTES.md's open question.
- **Is the guess still good enough?** It was settled before, but ordinary causes give nonsense. "Fell
  off a ladder cleaning gutters" gives "Avoid ladder cleaning gutterses", and "a week ago I fell off
  a ladder" gives "Avoid week agos". The guess is printed, and `--avoid` overrules it.

### Tried, with nothing found
- 665 random legs with one to four extensions, on either paper, at any ink and with extreme seeds,
  joined and folded by test/fold.py's checks. Each week was also the same in the preview as on its
  kept or new strip, and no report repeated within two years.
- 30 odd texts as name, cause and advice: markup, control characters, right-to-left and invisible
  letters, piled accents and 120 KB of words. Every file was well-formed XML, and no run took 4 s.
- The edges and wrong spellings of `--ink`, `--extend` and WEEKS, the largest preview, and a billion
  weeks with four extensions.
- Saving through links, onto a file, twice at once, and stopped partway. A sheet that's a link is
  refused, and its target is untouched. Ctrl-C can leave one hidden `.saving~` file.
- Looking at sheets and previews in Chromium, and printing four sheets to PDF. Each was one page of
  the right size, on A4 or letter.

## 2027-01-07, at 13a54b3
A second review, of what the one above left alone. No new bug was found. The code hasn't changed, so
the two bugs above still stand. Nothing was tried on real paper or a real printer.

### For the owner to decide
- **How can I check that an extension fits the leg that I have?** The label is on the offcuts, which
  may have gone weeks ago. No piece has the seed, and the extension's sheet says to throw the old
  strips away without asking for any check. Each of these mistakes is accepted, and its strips join
  under the right numbers. The teeth were measured by folding the saved sheets with test/paper.py.
  - Print `Ann "fell off a ladder" 6 --seed 7`, and forget the `--seed` when adding `--extend 5:8`.
    The teeth miss by up to 11 mm on the last day.
  - Print `Ann "fell off a ladder " 6`, with a space at the end, and copy the cause from the knee's
    card for `--extend 5:8`. The card reads the same either way, but the seed is another, and the
    teeth miss by up to 3.7 mm.
  - After `6 --extend 5:8`, give the new total as WEEKS, in `8 --extend 6:12`. Week six is lost, and
    the bones end 9 mm apart.
- **Should text that runs from right to left keep its order?** NOTES.md allows any text, but Chromium
  lays out each row as if it were English. Plain Hebrew words are right. With a Latin word between
  them they change places, so the name `דן Cohen הבן` reads from its last word to its first, on the
  card and in the label. The "!" of the cause `נפלתי מסולם!` comes before its first word.
- **Does rule 8 reach back to before it was written?** All five earlier versions that I built cut and
  fold their strips as today's does, but the two oldest letter some causes differently. So a reprint
  or an extension would mix two letterings. At b94414e, `FELL OFF A LADDER` gave "Avoid LADDERs", and
  `hit by a bus 🚌` gave "Avoid bus 🚌s". At 71608d7, `car accident` also gave "Avoid car accident",
  and the foot had its old outline. Those were all faults that have since been mended. `--avoid` can
  give the old words, but README.md doesn't say so.

### Tried, with nothing found
- 64 commands on each of 71608d7, b94414e, bbd5bb5, 58e9d9e and 466a174, against today's sheets.
  From bbd5bb5 on, every cut, fold and lettering is the same, and from 58e9d9e on, every byte.
- 38 previews of plain and spliced legs, against the printed pieces' own pictures, joined, folded and
  drawn in Chromium. Apart from the lump and the seam, which I didn't add, 37 matched, and the other
  differed in five dots. Hairlines weren't counted.
- Opening long previews in Chromium. 104 weeks took 1 s, 520 took 3 s, and 5200 took 72 s.
- Printing a sheet with emoji and `--ink 60` to PDF. It stays one page, and only the rows with an
  emoji become bitmaps. I couldn't view the PDF here.
- 25 weeks of workers, notices and cards by eye, for anything that's cropped or collides.
- 26 ways to give `--out`, repeated and misplaced options, text that begins with a dash, and a name
  that isn't UTF-8. A save that hits a file size limit exits with 1, and leaves no part-sheet.
- 54 causes. The wrong guesses, such as "knifes", are of the kind that README.md warns of.
