# Notes

## Rules that must always hold
In a set, each axle keeps these rules by its own current tire, limits and ratings.

1. A tire is only ever paired with a wheel of exactly its rim diameter. 16.5 inches isn't 16.
2. I'm never offered a tire with a lower load or speed rating than I need, going by the order of my
   tables. A rating that's missing, or isn't in the table, is never good enough.
3. I'm never offered a trailer tire or a temporary spare, unless it replaces one of its own kind.
4. Nothing that I'm offered breaks a limit of my car, such as its wheel opening or the change in the
   tire's height, even by less than the printed figures show.
5. No set tilts the car by more than my rake limit, changes the step between its rims, or changes
   which tire is wider.
6. No pair or set that meets my rules is overlooked or listed twice, and the best comes first. The
   sizes that I have are left out only when they already meet my ratings and limits, with no spacer.
7. `compare` holds a pair to the same rules as `suggest`, and its exit code agrees with its verdict.
8. More offset always moves the wheel inward, if it stays bare or on the same spacer.
9. A wheel is only ever on the spacer that I offered. That moves it outward by exactly its thickness,
   and a row names the spacer just when its figures depend on it.
10. The dimensions are what the marking says. One that can't be read is refused, not guessed at.
11. An answer never mixes two versions of one of my files.

## Other rules
Markings and options:
- A size that gives no height, such as 7.50R16 or 185R14, is refused. So is a rim diameter in
  millimeters, as in 220/55R390.
- A racing size such as 245/640R18 is refused. That's any metric size whose second number could be
  its height, since it's more than the rim's diameter in millimeters.
- A wheel code needs its offset, written with ET. The diameter comes first, unless the first number
  has a flange letter, so 8.5x19J is refused.
- A tire and a wheel of different diameters on the command line are input that can't be used.
- `--rake` may have any number of decimals. In `--spacer` and `--rim`, zeros at the end don't count
  as decimals, so 7.5000 is 7.5.

Ratings:
- The Z in ZR isn't a speed rating. (Y) is a rating of its own, and needs its own row in speeds.csv.
- An option may name a lower rating than the current tire's. A required rating that's neither named
  nor marked stops the command, with a message that names the option for it. One that isn't in its
  table stops it too.
- A note after the list counts the catalog's tires, of any kind, whose ratings are missing or unknown.
  With `--rim`, it counts only those of a wanted diameter. A tire counts once, even if both axles
  want it.

The studio's files:
- A row that can't be read stops the command, and so does a repeated rating or car, or a rating whose
  kilograms or km/h are below the row before. The message gives the file and the line. A file that's
  empty, or whose header lacks a column, stops it too.
- To `suggest`, each row of a catalog is a product of its own, so a row that's repeated is listed
  twice.

Limits and answers:
- A limit may be reached exactly, and so may `--rake`. The current tire and wheel needn't be within
  the limits themselves.
- If a trailer tire or a temporary spare can't replace the current tire, that's `compare`'s last
  reason: "the tire is for trailers only" or "the tire is a temporary spare".
- `suggest` lists ten unless `--top` says otherwise. Ties are in the order of tires.csv, and then of
  wheels.csv. Its inner and outer edges are those of the tire or the rim, whichever is wider.
- When `sets` leaves out the two current tire sizes, it does so on any wheels.
- Lengths print to a tenth of a millimeter, with halves rounded away from zero, so a change may
  differ by 0.1 from the two figures beside it. An overrun of a limit is printed exactly, and a
  spacer is named even if it's too thin to change the rounded figures.
