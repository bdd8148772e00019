# stance

stance is a command for car designers who want other wheels without changing how a car sits. It reads
tire markings such as `245/40R19 98Y` and wheel codes such as `8.5Jx19 ET35`. Then it lists the tires
and wheels in a catalog that could replace them and still fit the wheel opening.

The catalog, each car's limits and the tables of load and speed ratings are CSV files in one folder,
called the studio. example/ is a studio with made-up cars and products.

## Finding alternatives
Build the program, which writes tmp/main. Then give `suggest` the current tire and wheel, the studio
and the car.

    stet build
    tmp/main suggest '245/40R19 98Y' '8.5Jx19 ET35' --studio example --car coupe --top 3

It ranks the catalog's alternatives:

    The best 3 of 6 alternatives for coupe, rated at least 98Y, with changes in millimeters
      #  tire                 wheel         height  inner edge  outer edge   catalog names
      1  HL245/35R20 98Y XL   8.5Jx20 ET35  +0.9    0           0            Sport 20 reinforced on Turbine 20
      2  HL245/35R20 98Y XL   9Jx20 ET42    +0.9    7.0 inward  7.0 inward   Sport 20 reinforced on Turbine 20 wide
      3  255/30ZR21 (98Y) XL  9Jx21 ET37    +7.8    7.0 inward  3.0 outward  Concept 21 on Blade 21

Each row is a pair of a tire and a wheel, with how far the tire's height and the pair's edges would
move. `--top` says how many to list, and `--rim 20` lists just one diameter.

The program exits with 1 if there's no alternative or set, or if a pair that it compares doesn't fit.
It exits with 2 for input that it can't use, with 3 if it can't write its answer, and otherwise
with 0. `--help` is an exception, and exits with 101 if it can't be written.

## The studio's folder
A studio holds five CSV files, each with a header.

| File | Columns |
|-|-|
| loads.csv | `rating`, `kg`, with the lowest rating first |
| speeds.csv | `rating`, `kmh`, with the lowest rating first |
| tires.csv | `name`, `marking` |
| wheels.csv | `name`, `code` |
| cars.csv | `name` and the limits below. Give each axle a row if they differ |

| Limit | Meaning |
|-|-|
| `inner_mm`, `outer_mm` | How far the tire and rim may reach inward and outward of the hub's face |
| `max_height_mm` | The largest overall diameter that the opening takes |
| `height_change_percent` | How much taller or shorter than the current tire a new one may be |
| `min_rim_inches` | The smallest rim diameter that clears the brakes |
| `min_rim_width_percent`, `max_rim_width_percent` | The rim's width, as a share of the tire's |

## What fits
A pair fits if it meets all of these rules:
- The wheel has exactly the tire's rim diameter.
- The pair keeps to each of the car's limits, with no rounding.
- The tire meets the required load and speed ratings, going by the order of the tables. Those are the
  current tire's, unless you give `--load` or `--speed`. A rating that's missing, or isn't in its
  table, is never good enough.
- The tire is of a kind that may replace the current one. A trailer tire, whose size begins with ST,
  and a temporary spare, whose size begins with T, only replace their own kind. Any other tire may
  replace any.

Each catalog pair that fits is one alternative. The current size of tire on the current size of wheel
is left out, unless the current tire falls short of the required ratings.

Larger rims come first, then the same diameter, then smaller ones. Within each group the closest
height wins, and then the pair whose edges stay closest. That goes by whichever of the tire's and the
rim's four edges moves furthest, so it may be one that the list doesn't show.

## Wheel spacers
A spacer between the hub and a wheel moves the wheel outward. `--spacer` gives `suggest` the thickness
of one, in millimeters. It's above 0 and at most 100, with up to three decimals. The other commands
don't take the option.

    tmp/main suggest '245/40R19 98Y' '8.5Jx19 ET35' --studio example --car coupe --top 3 --spacer 10

That puts the ET42 wheel on the spacer:

    The best 3 of 6 alternatives for coupe, rated at least 98Y, with changes in millimeters
      #  tire                 wheel                      height  inner edge   outer edge   catalog names
      1  HL245/35R20 98Y XL   8.5Jx20 ET35               +0.9    0            0            Sport 20 reinforced on Turbine 20
      2  HL245/35R20 98Y XL   9Jx20 ET42 + 10 mm spacer  +0.9    3.0 outward  3.0 outward  Sport 20 reinforced on Turbine 20 wide
      3  255/30ZR21 (98Y) XL  9Jx21 ET37                 +7.8    7.0 inward   3.0 outward  Concept 21 on Blade 21

A pair that fits only one way, bare or on the spacer, is listed that way. If it fits both ways, the
offset that's closer to the current wheel's wins, and bare on a tie. So against ET35, with room either
way, a 10 mm spacer goes under an ET44, and not under an ET40 or an ET30. Spacers aren't stacked, and
the current wheel has none.

A wheel on the spacer counts as if its offset were less by the thickness, for the edges shown, the
car's limits and the order. It's never the current size of wheel, even if it ends up in the same
place. So the current sizes are listed if they only fit on the spacer.

## Sets for both axles
`sets` takes the front tire and wheel, and then the rear ones. `--front` and `--rear` each name a row
of cars.csv, which may be the same one.

    tmp/main sets '245/40R19 98Y' '8.5Jx19 ET35' '275/35R19 100Y' '10Jx19 ET35' --studio example --front coupe --rear 'coupe rear'

That ranks the catalog's matched sets:

    2 sets for coupe and coupe rear, rated at least 98Y and 100Y, with changes in millimeters
      #  axle   tire                  wheel          height  inner edge   outer edge   rake  catalog names
      1  front  HL245/35R20 98Y XL    8.5Jx20 ET35   +0.9    0            0            -1.5  Sport 20 reinforced on Turbine 20
         rear   HL275/30R20 100Y XL   10.5Jx20 ET38  -2.1    3.0 inward   3.0 inward         Sport 20 wide on Turbine 20 rear
      2  front  255/30ZR21 (98Y) XL   9Jx21 ET37     +7.8    7.0 inward   3.0 outward  -1.0  Concept 21 on Blade 21
         rear   295/25ZR21 (100Y) XL  10.5Jx21 ET40  +5.8    15.0 inward  5.0 outward        Concept 21 wide on Blade 21 rear

Each axle gets a pair that fits in place of its own current one. The options for the ratings are
`--front-load`, `--rear-load` and, for both axles, `--speed`. The axles also have to match:
- The rear rim's diameter less the front's stays as it is, so 19 and 20 may become 20 and 21.
- The rear tire stays wider than the front, as wide or narrower, whichever it is now.
- The rake, which is half of the rear tire's height less the front's, changes by at most `--rake`
  millimeters either way. That's 3 unless given. The list shows the change, which is positive if the
  rear rises against the front.

Any front tire size and rear tire size that meet these rules are one set, however many products make
it. Sizes are the same if their width, height and rim diameter are. Each axle shows the catalog's
first tire of its size that fits. Of the wheels that it fits on, it's on the one whose furthest edge
moves least, or the first of those that tie.

One axle may stay as it is. The set of both current tire sizes is left out just when both current
pairs fit. Otherwise it's a set like any other, so new wheels alone may make one.

Sets are grouped by the front rim, as alternatives are. Within each group the least total change wins,
which adds up each axle's change in height and its furthest edge's move, without signs. Ties are in
the catalog's order of the front tire, and then of the rear. `--rim` lists just one front diameter,
and `--top` is as in `suggest`.

## Decoding and comparing
`decode` prints the nominal dimensions of tires and wheels, and with a studio, what the ratings mean.

    tmp/main decode '245/40R19 98Y' 31x10.50R15 '8.5Jx19 ET35' --studio example

`compare` prints how far each edge moves when a new tire and wheel replace the current ones. With a
studio and a car, it also says whether the new pair fits, and gives each reason why it doesn't.

    tmp/main compare '245/40R19 98Y' '8.5Jx19 ET35' '255/35R20 100Y' '9Jx20 ET42' --studio example --car coupe

## Markings
| Notation | Examples |
|-|-|
| Metric tire | `245/40R19 98Y`, `245/40ZR19 (98Y) XL`, `LT245/75R16 120/116S`, `225/70R19.5` |
| Inch-based tire | `31x10.50R15LT 109Q`, `37x12.50-16.5` |
| Wheel | `8.5Jx19 ET35`, `8.5J x 19 H2 ET35`, `19x8.5 ET-12` |

These are refused, since they're probably in another notation:
- An inch-based size whose dash has a space before it and none after it. `17x9 -12` may be a wheel,
  which has to be written `17x9 ET-12`. `18x9.50-8` and `31x10.50 - 15` are tires, and so is
  `19x8.5-12`, even if a seller meant a wheel.
- An inch-based tire that would be wider than it's tall. `12x16.5-10` and `7.50x16-6` end in a ply
  rating, and give no height. `12x12-6` is read, as a tire that's 12 inches tall.
- A metric size under 60 mm wide. `31/10R15` is in inches, and `24/64-18` in centimeters.
- A wheel that would be wider than its diameter, however it's written, such as `19Jx8.5` or
  `8.5x19`. That takes in a drag racer's `16Jx15`, but not `15Jx15`.

## What to watch for
- Sizes are nominal, so leave room in the limits for rim flanges, bulge, steering and suspension
  travel. Bolt patterns and center bores aren't in these markings, and aren't checked.
- Twin wheels aren't covered. Tires are taken to be mounted singly, so of a double load index such as
  120/116, only the first is judged.
- A file that's replaced while a command runs counts as its old version or its new one. If several
  are replaced, the command may get some old and some new.
- A file that's cut short can't always be told from a whole one. If `15x8 ET-19` is cut to
  `15x8 ET-1`, it's read as that wheel, and any later rows are lost with no warning.
- A studio's file can't be a link that leads outside its folder, and the command exits with 2 if it
  needs one that does. The folder itself may be a link.
- The time for `suggest` grows with the number of tires times the number of wheels. On one machine,
  10,000 of each took 0.1 s, or 3 s when they made 16 million alternatives. 100,000 of each took 12 s
  and 37 MB.
- The time for `sets` grows with the number of tire sizes, times the wheels and times itself. 10,000
  sizes and 10,000 wheels, which made 50 million sets, took 5 s and 13 MB.

## What's proved, and what's tested
The proofs begin once the options, markings and files have been read into numbers and tables. From
there, these are proved for every input:
- A tire's and a wheel's dimensions and edges follow exactly from their markings' numbers. More offset
  moves each edge inward by just the amount added, and a spacer moves it outward by its thickness.
- No wheel is wider than its diameter, and no inch-based tire is wider than it's tall.
- `suggest` and `sets` list the best `--top` of just those pairs or sets that the rules above allow,
  once each and in the order given. That covers `--rim` and `--spacer` too.
- Given a studio, `compare` accepts a pair just when it fits.
- Each row of a list has its pair's markings, names a spacer just when the wheel is on one, and says
  "inward" or "outward" for the way that its edges move.
- A command prints its whole answer unless the output fails, and has the exit code given above.
- No file is read twice, and the program's own code never overflows or indexes out of range.

These are only tested:
- That valid input gets an answer, and that the rest is refused. The proofs say what an answer has to
  be, and not that there is one.
- Reading options, markings and CSV files. That includes telling a tire's kind from its letters, the
  defaults for `--top` and `--rake`, the exit code for a bad option, and keeping every row of a file,
  in its order.
- Every printed number, with its sign and rounding, and laying out a list so that each of its rows is
  printed, in order.
- All other wording, such as `compare`'s table and reasons, the catalog names, and the note on tires
  whose ratings can't be judged.
- That memory grows with the catalog and `--top`, and not with the number of alternatives or sets.

`stet prove` checks the proofs, and `stet test --scripts` runs the tests. Those in src/commands run
each command, and hold `compare`, `suggest` and `sets` to a plain model on generated studios.
test/readme.sh runs this page's examples. NOTES.md has the finer rules.
