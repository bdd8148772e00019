# Notes

## Open questions
- **Who says which ratings are required?** The spec doesn't. They're those of the tire that's on the
  car, unless `--load` or `--speed` names another, which may be a lower one. If neither gives a
  rating, the command stops and asks for it.
- **What form do the clearance limits take?** They're taken to be the room in each car's wheel
  opening, measured from the hub, so they stay true whichever tire a comparison starts from.
- **What if a rating table's order contradicts its own figures?** The order decides which rating is
  higher, as the spec says. But a table that's upside down would then pass the weakest tires, so one
  whose kilograms or km/h fall from a row to the next is refused.

## Rules that must always hold
1. A tire is only ever paired with a wheel of exactly its rim diameter. 16.5 inches isn't 16.
2. I'm never offered a tire with a lower load or speed rating than I need, going by the order of my
   tables. A rating that's missing, or isn't in the table, is never good enough.
3. More offset always moves the wheel inward.
4. Nothing that I'm offered sticks out of the wheel opening, or changes the tire's height by more
   than my limit, even by less than the printed figures show.
5. No catalog pair that meets my limits is overlooked, and the best comes first.
6. The dimensions are what the marking says. One that can't be read is refused, not guessed at.
