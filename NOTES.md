# Notes

## Open questions
None.

## Rules that must always hold
1. A tire is only ever paired with a wheel of exactly its rim diameter. 16.5 inches isn't 16.
2. I'm never offered a tire with a lower load or speed rating than I need, going by the order of my
   tables. A rating that's missing, or isn't in the table, is never good enough.
3. More offset always moves the wheel inward, if it stays bare or on the same spacer.
4. Nothing that I'm offered sticks out of the wheel opening, or changes the tire's height by more
   than my limit, even by less than the printed figures show.
5. No catalog pair that meets my rules is overlooked or listed twice, and the best comes first. The
   size that I have is left out only when my tire is already good enough, and it needs no spacer.
6. The dimensions are what the marking says. One that can't be read is refused, not guessed at.
7. `compare` holds a pair to the same rules as `suggest`, and its exit code agrees with its verdict.
8. No set tilts the car by more than my rake limit, changes the step between its rims, or changes
   which tire is wider.
9. Each axle of a set keeps its own limits and ratings, on a wheel of exactly its tire's rim diameter.
10. No set that meets these rules is overlooked or listed twice, and the best comes first. The two
    tire sizes that I have are left out only when both of my tires are already good enough, and both
    of my pairs keep to their axles' limits.
11. A spacer moves a wheel outward, by exactly its thickness.
12. A row names the spacer just when its figures depend on it.
13. Without `--spacer`, no wheel is on a spacer.
14. I'm never offered a trailer tire or a temporary spare, unless it replaces one of its own kind.
15. An answer never mixes two versions of one of my files.

## Other rules
- A size that gives no height, such as 7.50R16 or 185R14, is refused. So is a rim diameter in
  millimeters, as in 220/55R390.
- A racing size such as 245/640R18 is refused. That's any metric size whose second number could be
  its height, since it's more than the rim's diameter in millimeters.
- A wheel code needs its offset, written with ET. The diameter comes first, unless the first number
  has a flange letter. So 8.5x19 and 8.5x19J would be wider than their diameter, and are refused.
- The Z in ZR isn't a speed rating. (Y) is a rating of its own, and needs its own row in speeds.csv.
- A rating table whose kilograms or km/h fall from one row to the next is refused.
- An option may name a lower rating than the current tire's. A required rating that's neither named
  nor marked stops the command, with a message that names the option for it. One that isn't in its
  table stops it too.
- A catalog tire whose ratings are missing or unknown is left out, and `suggest` says how many were.
  With `--rim`, it counts only those of that diameter. It counts trailer tires and spares too.
- A row that can't be read stops the command, and so does a repeated rating or car. The message gives
  the file and the line. A file that's empty, or whose header lacks a column, stops it too.
- A limit may be reached exactly. The current tire and wheel needn't be within the limits themselves.
- If a trailer tire or a temporary spare can't replace the current tire, that's `compare`'s last
  reason: "the tire is for trailers only" or "the tire is a temporary spare".
- `compare` treats a tire and a wheel of different diameters as input that it can't use.
- To `suggest`, each row of a catalog is a product of its own, so a row that's repeated is listed
  twice. `sets` goes by tire sizes, and lists each set once.
- `suggest` lists ten unless `--top` says otherwise. Ties are in the order of tires.csv, and then of
  wheels.csv. Its inner and outer edges are those of the tire or the rim, whichever is wider.
- Lengths print to a tenth of a millimeter, with halves rounded away from zero, so a change may
  differ by 0.1 from the two figures beside it. An overrun of a limit is printed exactly.
- When `sets` leaves out the two current tire sizes, it does so on any wheels.
- `--rake` may have any number of decimals, and may be reached exactly.
- `sets` counts a tire whose ratings can't be judged once, even if both axles want its diameter.
- `--spacer` is read as `--rim` is, so zeros at the end don't count as decimals. 7.5000 is 7.5.
- A spacer is named even if it's too thin to change the rounded figures.
