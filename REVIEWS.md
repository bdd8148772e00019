# Reviews

## 2027-01-07, of e7d3742
No wrong figure, wrong list or panic was found. There's one small bug, in an exit code.

### Bug
**Help that can't be written exits with 101.** The input is `tmp/main --help > /dev/full`, or the
same with `suggest --help`. It should exit with 3, which README.md gives for output that can't be
written, and which `decode` does. It says "The program couldn't write its standard output." and exits
with 101.

### For the owner to decide
Each was seen with example/'s tables. The first two run `suggest '245/40R19 98Y' '8.5Jx19 ET35'` with
`--spacer 10`.
1. **A pair that only fits on the spacer can be left out with no hint.** Take a car with 165 mm inward
   and 100 mm outward, and a catalog of 255/35R20 100Y and 9Jx20 ET40. The answer is "No
   alternatives". Yet on the spacer that wheel is an ET30, which `compare` accepts. The ticket asks for
   this, since the spacer brings it no closer, but rule 5 of NOTES.md says that no pair is overlooked.
2. **A wheel that the spacer brings closer can be listed bare.** With 175 mm inward and 100 mm outward,
   265/35R19 98Y on 9Jx19 ET41 is listed bare, since it sticks out on the spacer. The ticket would drop
   it. The row's figures are right. This is NOTES.md's open question, and it's best settled with the
   first: rule 5 wins here, and the ticket wins there.
3. **A file that's cut short can change a wheel with no warning.** If wheels.csv ends in `15x8 ET-1`,
   cut from `15x8 ET-19`, the truck is offered that wheel, 18 mm from where it really sits. Any later
   rows are lost too. The only sign is the missing last newline, which a whole file may lack as well.
4. **A studio file can't be a link to another folder.** So two studios can't share tires.csv that way.
   It exits with 2 and advises editing package.stet, and README.md doesn't mention it. The folder
   itself may be a link.

Two gaps that an earlier ticket settled are still there. `decode '19x8.5-12'` prints a tire, though a
seller may mean a wheel. A 123/112S tire is offered in place of a 121/118S, though it carries less on
twin wheels.

### What was tried
- `suggest`, `sets` and `compare` against a separate model in exact fractions, on 5,000 generated
  studios. They had ties, limits reached exactly, inch sizes, half-inch rims, unknown ratings and
  spacers from 0.001 to 100 mm. The lists, counts, edges and exit codes all agreed.
- About 100 odd markings and wheel codes, and the edges of `--spacer`, `--rake` and `--top`.
- About 45 odd studios: a byte-order mark, other line endings and encodings, stray quotes, control
  characters, repeated rows and columns, files cut short, and links.
- A full disk, a closed output, and the program's output given back to it.
- 10,000 tires and 10,000 wheels, worst first or all tied, took under 4 s. With up to 1,000 rows
  listed, they took under 25 MB. 100,000 of each took under 10 s and 35 MB.
