# Reviews

## 2027-01-07, of e7d3742
No wrong figure, wrong list or panic was found. There's one small bug, in an exit code.

### Bug
**Help that can't be written exits with 101.** The input is `tmp/main --help > /dev/full`, or the
same with `suggest --help`. It should exit with 3, which README.md gives for output that can't be
written, and which `decode` does. It says "The program couldn't write its standard output." and exits
with 101.

### For the owner to decide
Each was seen with example/'s tables. The first two run `suggest '245/40R19 98Y' '8.5Jx19 ET35'` with
`--spacer 10`.
1. **A pair that only fits on the spacer can be left out with no hint.** Take a car with 165 mm inward
   and 100 mm outward, and a catalog of 255/35R20 100Y and 9Jx20 ET40. The answer is "No
   alternatives". Yet on the spacer that wheel is an ET30, which `compare` accepts. The ticket asks for
   this, since the spacer brings it no closer, but rule 5 of NOTES.md says that no pair is overlooked.
2. **A wheel that the spacer brings closer can be listed bare.** With 175 mm inward and 100 mm outward,
   265/35R19 98Y on 9Jx19 ET41 is listed bare, since it sticks out on the spacer. The ticket would drop
   it. The row's figures are right. This is NOTES.md's open question, and it's best settled with the
   first: rule 5 wins here, and the ticket wins there.
3. **A file that's cut short can change a wheel with no warning.** If wheels.csv ends in `15x8 ET-1`,
   cut from `15x8 ET-19`, the truck is offered that wheel, 18 mm from where it really sits. Any later
   rows are lost too. The only sign is the missing last newline, which a whole file may lack as well.
4. **A studio file can't be a link to another folder.** So two studios can't share tires.csv that way.
   It exits with 2 and advises editing package.stet, and README.md doesn't mention it. The folder
   itself may be a link.

Two gaps that an earlier ticket settled are still there. `decode '19x8.5-12'` prints a tire, though a
seller may mean a wheel. A 123/112S tire is offered in place of a 121/118S, though it carries less on
twin wheels.

### What was tried
- `suggest`, `sets` and `compare` against a separate model in exact fractions, on 5,000 generated
  studios. They had ties, limits reached exactly, inch sizes, half-inch rims, unknown ratings and
  spacers from 0.001 to 100 mm. The lists, counts, edges and exit codes all agreed.
- About 100 odd markings and wheel codes, and the edges of `--spacer`, `--rake` and `--top`.
- About 45 odd studios: a byte-order mark, other line endings and encodings, stray quotes, control
  characters, repeated rows and columns, files cut short, and links.
- A full disk, a closed output, and the program's output given back to it.
- 10,000 tires and 10,000 wheels, worst first or all tied, took under 4 s. With up to 1,000 rows
  listed, they took under 25 MB. 100,000 of each took under 10 s and 35 MB.

## 2027-01-07, a second look, of 6cf33c5
The code is as it was at the review above, and `--help > /dev/full` still exits with 101. There are two
more bugs, both small. Everything below was seen with example/'s tables, unless it says otherwise.

### Bugs
1. **A size that ends in a ply rating gets made-up dimensions.** The input is `decode 12x16.5-10`, as
   sellers write a 10-ply tire that's 12 inches wide, for a 16.5-inch rim. It gives no height, so it
   should be refused, by rule 6 of NOTES.md and its line on 7.50R16. The program exits with 0, and
   prints a tire 419.1 mm wide and only 304.8 mm tall, for a 10-inch rim. `7.50x16-6`, `9.00x20-8` and
   `12.4x28-8` go the same way. In tires.csv, `12x16.5-10 120N` is taken with no error or note.
2. **If cars.csv is replaced during `sets`, it can list sets that neither version allows.** Run
   README.md's `sets` example on a copy of example/. In one version of cars.csv, set `inner_mm` to 100
   for `coupe rear`, and in the other set it to 100 for `coupe`. Each version gives "No sets" and exits
   with 1, so that's the right answer, by rule 9. While a loop renamed each whole file into place in
   turn, 89 of 500 runs of the same case listed two sets and exited with 0. An ordinary save would
   rarely hit that moment. To see it with one rename, add 200,000 other cars to both versions, and
   put the second in place 30 ms after the start.

### For the owner to decide
1. **A trailer tire is offered for a truck, and in `sets` it can hide the truck tire.** The catalog has
   ST235/80R16 124N, then LT235/80R16 120R, and the wheel 7Jx16 ET0. For the truck on
   `'LT235/85R16 120N' '7Jx16 ET0'`, `suggest` puts the ST tire first. `sets` shows it on both axles,
   and never shows the LT one. ST means that it's for trailers only. The marking is printed, but
   README.md doesn't say that the letters before a size aren't judged.
2. **`sets` can say "No sets" when new wheels alone would make the car fit.** Give the coupe 85 mm
   outward, so that `'245/40R19 98Y' '8.5Jx19 ET35'` sticks out by 2.5 mm, and use that pair on both
   axles. The catalog has just that tire and an 8.5Jx19 ET40. `compare` accepts them and `suggest`
   lists them, but `sets` leaves out the current tire sizes on any wheels. Its ticket asks for that,
   and NOTES.md says so.

Two messages could be better. `decode 7.50x16`, a tire with no height, is refused as a wheel that's
wider than its diameter. A long list's title groups only one of its numbers, as in "The best 100000 of
4,272,842".

### What was tried
- Every word and figure of `decode` and `compare`, with the reasons and overruns, against a separate
  model in exact fractions, on 4,000 generated cases. All agreed, and so did the 24 given cases.
- About 100 markings and wheel codes, many in trade notations: ply ratings, load ranges, flotation and
  motorcycle sizes, fractions and other dashes.
- About 40 names and paths for the studio's folder, a studio inside another, links within the folder,
  and a pipe or a folder in place of a file.
- About 45 studios with odd cells: decimal commas, exponents, units, blanks, no-break spaces and a
  header in the middle. Messages gave the right line after blank lines and cells of several lines.
- Repeated options, where the last one wins. Standard error full or closed, a limit on the output
  file's size, and a slow pipe that doesn't block.
- Catalogs in random order, with three running at once. 10,000 tires and wheels of usual sizes took
  under 1 s, and 100,000 of each took 21 s. 10,000 of each that all fit took 16 s in `suggest`.
  Listing all of 360,785 alternatives took 0.5 s and 272 MB.
