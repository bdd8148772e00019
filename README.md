# stance

Decodes tire and wheel markings into nominal dimensions, and proposes other sizes that keep a car's
stance within its wheel opening. `stet build` writes the program to tmp/main.

    tmp/main decode '245/40R19 98Y' 31x10.50R15 '8.5Jx19 ET35' --studio example
    tmp/main compare '245/40R19 98Y' '8.5Jx19 ET35' '255/35R20 100Y' '9Jx20 ET42' --studio example --car coupe
    tmp/main suggest '245/40R19 98Y' '8.5Jx19 ET35' --studio example --car coupe --top 3

`decode` prints dimensions. `compare` prints how far each edge moves, and with a studio and a car,
each limit that the new pair breaks. `suggest` ranks the catalog's alternatives:

    The best 3 of 6 alternatives for coupe, rated at least 98Y, with changes in millimeters
      #  tire                 wheel         height  inner edge  outer edge   catalog names
      1  HL245/35R20 98Y XL   8.5Jx20 ET35  +0.9    0           0            Sport 20 reinforced on Turbine 20
      2  HL245/35R20 98Y XL   9Jx20 ET42    +0.9    7.0 inward  7.0 inward   Sport 20 reinforced on Turbine 20 wide
      3  255/30ZR21 (98Y) XL  9Jx21 ET37    +7.8    7.0 inward  3.0 outward  Concept 21 on Blade 21

Larger rims come first, then the same diameter, then smaller ones. Within each group the closest
height wins, and then the pair whose edges stay closest. That goes by whichever of the tire's and the
rim's four edges moves furthest, so it may be one that the list doesn't show. `--rim 20` lists just
one diameter. The required ratings are the current tire's, unless you give `--load` or `--speed`.

A size that begins with ST is a trailer tire, and one that begins with T is a temporary spare. Either
may only replace a tire whose size begins with the same letters, and any other tire may replace any.
That holds for `suggest`, for each axle in `sets`, and for `compare` when it's given a studio.

The current size of tire on the current size of wheel is left out if the current tire meets the
required ratings. If its load or speed rating is lower, isn't marked or isn't in its table, that
size is an alternative like any other.

It exits with 1 if the new pair breaks a limit or there's no alternative or set, with 2 for input
that it can't use, and with 3 if it can't write its output.

## Wheel spacers
A spacer between the hub and a wheel moves the wheel outward. `--spacer` gives `suggest` the thickness
of one, in millimeters. It's above 0 and at most 100, with up to three decimals.

    tmp/main suggest '245/40R19 98Y' '8.5Jx19 ET35' --studio example --car coupe --top 3 --spacer 10

That puts the ET42 wheel on the spacer:

    The best 3 of 6 alternatives for coupe, rated at least 98Y, with changes in millimeters
      #  tire                 wheel                      height  inner edge   outer edge   catalog names
      1  HL245/35R20 98Y XL   8.5Jx20 ET35               +0.9    0            0            Sport 20 reinforced on Turbine 20
      2  HL245/35R20 98Y XL   9Jx20 ET42 + 10 mm spacer  +0.9    3.0 outward  3.0 outward  Sport 20 reinforced on Turbine 20 wide
      3  255/30ZR21 (98Y) XL  9Jx21 ET37                 +7.8    7.0 inward   3.0 outward  Concept 21 on Blade 21

A pair that fits only one way, bare or on the spacer, is listed that way. If it fits both ways, the
offset that's closer to the current wheel's wins, and bare on a tie. So against ET35, with room either
way, a 10 mm spacer goes under an ET44, and not under an ET40 or an ET30. Spacers aren't stacked, and
the current wheel has none.

A wheel on the spacer counts as if its offset were less by the thickness, for the edges shown, the
car's limits and the order. It's never the current size of wheel, even if it ends up in the same
place. So the current sizes are listed if they only fit on the spacer. Each tire and wheel still make
one row at most. `compare` and `sets` don't take the option.

## Sets for both axles
`sets` takes the front tire and wheel, and then the rear ones. `--front` and `--rear` each name a row
of cars.csv, which may be the same one.

    tmp/main sets '245/40R19 98Y' '8.5Jx19 ET35' '275/35R19 100Y' '10Jx19 ET35' --studio example --front coupe --rear 'coupe rear'

That ranks the catalog's matched sets:

    2 sets for coupe and coupe rear, rated at least 98Y and 100Y, with changes in millimeters
      #  axle   tire                  wheel          height  inner edge   outer edge   rake  catalog names
      1  front  HL245/35R20 98Y XL    8.5Jx20 ET35   +0.9    0            0            -1.5  Sport 20 reinforced on Turbine 20
         rear   HL275/30R20 100Y XL   10.5Jx20 ET38  -2.1    3.0 inward   3.0 inward         Sport 20 wide on Turbine 20 rear
      2  front  255/30ZR21 (98Y) XL   9Jx21 ET37     +7.8    7.0 inward   3.0 outward  -1.0  Concept 21 on Blade 21
         rear   295/25ZR21 (100Y) XL  10.5Jx21 ET40  +5.8    15.0 inward  5.0 outward        Concept 21 wide on Blade 21 rear

Each axle gets a pair that `compare` would accept in place of its current one. Its required ratings
are its own current tire's, unless you give `--front-load`, `--rear-load` or, for both, `--speed`.
The axles also have to match:
- The rear rim's diameter less the front's stays as it is, so 19 and 20 may become 20 and 21.
- The rear tire stays wider than the front, as wide or narrower, whichever it is now.
- The rake, which is half of the rear tire's height less the front's, changes by at most `--rake`
  millimeters either way. That's 3 unless given. The list shows the change, which is positive if the
  rear rises against the front.

A set is a front tire size with a rear tire size, and is listed once however many products make it.
Sizes are the same if their width, height and rim diameter are. Each axle shows the catalog's first
tire of that size that meets its ratings and the rule on ST and T. Of the wheels within the limits,
it's on the one whose furthest edge moves least, or the first of those that tie.

One axle may stay as it is. The set of both current tire sizes is left out just when both current tires
meet their required ratings and both current pairs keep to their axles' limits. Otherwise it's a set
like any other, so new wheels alone may make one.

Larger front rims come first, then the same diameter, then smaller ones. Within each group the least
total change wins, which adds up each axle's change in height and its furthest edge's move, without
signs. Ties are in the catalog's order of the front tire, and then of the rear. `--rim` lists just one
front diameter, and `--top` is as in `suggest`. So is the note on tires whose ratings can't be judged,
which with `--rim` counts those of either axle's wanted diameter.

## Markings
| Kind | Examples |
|-|-|
| Metric tire | `245/40R19 98Y`, `245/40ZR19 (98Y) XL`, `LT245/75R16 120/116S`, `225/70R19.5` |
| Inch-based tire | `31x10.50R15LT 109Q`, `37x12.50-16.5` |
| Wheel | `8.5Jx19 ET35`, `8.5J x 19 H2 ET35`, `19x8.5 ET-12` |

These are refused, since they're probably in another notation:
- An inch-based size whose dash has a space before it and none after it. `17x9 -12` may be a wheel,
  which has to be written `17x9 ET-12`. `18x9.50-8` and `31x10.50 - 15` are tires.
- An inch-based tire that would be wider than it's tall. `12x16.5-10` and `7.50x16-6` end in a ply
  rating, and give no height. `12x12-6` is still read, as a tire that's 12 inches tall.
- A metric size under 60 mm wide. `31/10R15` is in inches, and `24/64-18` in centimeters.
- A wheel that would be wider than its diameter, however it's written, such as `19Jx8.5` or
  `8.5x19`. That takes in a drag racer's `16Jx15`, but not `15Jx15`.

## The studio's folder
It holds five CSV files, each with a header. example/ has a set, with made-up cars and products.

| File | Columns |
|-|-|
| loads.csv | `rating`, `kg`, with the lowest rating first |
| speeds.csv | `rating`, `kmh`, with the lowest rating first |
| tires.csv | `name`, `marking` |
| wheels.csv | `name`, `code` |
| cars.csv | `name` and the limits below. Give each axle a row if they differ |

| Limit | Meaning |
|-|-|
| `inner_mm`, `outer_mm` | How far the tire and rim may reach inward and outward of the hub's face |
| `max_height_mm` | The largest overall diameter that the opening takes |
| `height_change_percent` | How much taller or shorter than the current tire a new one may be |
| `min_rim_inches` | The smallest rim diameter that clears the brakes |
| `min_rim_width_percent`, `max_rim_width_percent` | The rim's width, as a share of the tire's |

A command reads each file once, so one that's replaced meanwhile counts as its old version or its new
one. The files are read in turn, so if several are replaced, it may get some old and some new.

A file that's cut short can't always be told from a whole one. If `15x8 ET-19` is cut to `15x8 ET-1`,
it's read as that wheel, and any later rows are lost with no warning.

A studio's file can't be a link that leads outside its folder, and the command exits with 2 if it
needs one that does. The folder itself may be a link.

Sizes are nominal, so leave room in the limits for rim flanges, bulge, steering and suspension
travel. Bolt patterns and center bores aren't in these markings, and aren't checked.

Twin wheels aren't covered. Tires are taken to be mounted singly, so of a double load index such as
120/116, only the first is judged.

## What's proved, and what's tested
The rules below are proved, once the options, markings and files have been read into numbers and
tables. The reading, the printed numbers and the layout are only tested, as the last list says.

For any tire and wheel:
- The width, sidewall, height and edges follow exactly from a marking's numbers.
- No wheel is wider than its diameter, and no inch-based tire is wider than it's tall.
- A tire is only paired with a wheel of exactly its rim diameter.
- More offset moves each edge inward, by just the amount added. A spacer moves each edge outward, by
  just its thickness.

For `suggest` and `compare`:
- The required ratings are those of `--load` and `--speed`, and the current tire's for whichever
  isn't given.
- Each suggestion meets both ratings, going by the order of the tables. A rating that's missing or
  isn't in its table never does.
- No suggestion is a trailer tire or a temporary spare, unless the current tire is of the same kind.
  Telling the kind from a marking's letters is only tested.
- Each suggestion keeps to all the limits of the car that `--car` names, with no rounding.
- Every catalog pair that meets these rules counts as exactly one alternative. The exceptions are a
  diameter that `--rim` rules out, and the current size when the current tire meets the ratings.
- The list has the best `--top` alternatives, or all if there are fewer, in the order described above.
  Ties are in the order of the tires, and then of the wheels.
- Each row has its pair's markings, and says "inward" or "outward" for the way that its edges move.
  The edges are the tire's or the rim's, whichever is wider.
- Given a studio, `compare` says that a pair is within the limits just when it meets the same rules
  on ratings, kinds of tire and limits.

With `--spacer`:
- A pair that meets the rules either bare or on the spacer is an alternative. The exceptions are those
  above, and the current size is only one of them if it fits bare.
- A pair goes on the spacer just when it keeps to the limits there, and either breaks one bare or has
  a closer offset on the spacer.
- The limits, the order and the edges go by where the spacer puts the wheel.
- A row names a spacer just when its wheel is on one. Without the option, no wheel is.
- Each pair that's an alternative without the option is still one with it.

For `sets`:
- Each axle meets its own required ratings, and keeps to the limits that `--front` or `--rear` names.
- An axle only gets a trailer tire or a temporary spare if its own current tire is of the same kind.
- Each axle has the first tire of its size that meets those rules, on the wheel whose furthest edge
  moves least, with no spacer.
- No set changes the rake by more than `--rake`. None changes the step between the rims, or which
  tire is wider.
- Any two tire sizes that meet these rules count as exactly one set. The exceptions are a front
  diameter that `--rim` rules out, and the current sizes when both current tires meet their ratings
  and both current pairs keep to their limits.
- The list has the best `--top` sets, in the order described above. Each has a row for the front and
  then one for the rear, with its markings and the way that its edges move.

For every command:
- It prints its whole answer, or exits with 3 if it can't. That doesn't hold for `--help`, which
  exits with 101 if it can't be written.
- Having answered, it exits with 1 if the new pair breaks a rule or there's no alternative or set, and
  otherwise with 0. If it refuses a marking, a file, a car or a rating, it exits with 2.
- It reads no file twice, so both axles of a set go by the same version of the limits and tables.
- The program's own code never overflows or indexes out of range.

These are only tested:
- That valid input gets an answer, and that the rest is refused. The proofs say what an answer has to
  be, and not that there is one.
- Reading options, markings and CSV files. That includes the defaults for `--top` and `--rake`, the
  exit code for a bad option, and keeping every row of a file, in its order.
- Every printed number, with its sign and rounding. That includes the count in a list's title, the
  changes in height and rake, and the spacer's thickness.
- Laying out a list, so that each of its rows is printed, in order.
- All other wording, such as `compare`'s table with its "inward" and "outward", its reasons, the
  catalog names, and the note on tires that were left out.
- That memory grows with the catalog and `--top`, and not with the number of alternatives or sets.

The tests run `compare`, `suggest` and `sets` against a plain model, on generated studios and options,
and test/readme.sh runs this page's examples.

The time grows with the number of tires times the number of wheels. On one machine, 10,000 of each
took 0.1 s, or 3 s when they made 16 million alternatives. 100,000 of each took 12 s and 37 MB.
For `sets` it grows with the number of tire sizes, times the wheels and times itself. 10,000 tires and
10,000 wheels took 5 s and 13 MB when each tire had a size of its own, and they made 50 million sets.
