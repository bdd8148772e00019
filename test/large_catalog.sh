#!/bin/sh
# Searches 10,000 tires and 10,000 wheels, and checks the count and the winner.
set -eu

mkdir studio
cd studio
printf 'rating,kg\n95,690\n98,750\n' > loads.csv
printf 'rating,kmh\nY,300\n' > speeds.csv
cat > cars.csv <<END
name,inner_mm,outer_mm,max_height_mm,height_change_percent,min_rim_inches,min_rim_width_percent,max_rim_width_percent
coupe,170,100,700,2,18,82,100
END

# One tire in ten has the right height, and half of those carry the load.
awk 'BEGIN {
  print "name,marking"
  for (i = 0; i < 10000; i++) printf "t%d,245/35R%d %dY\n", i, 15 + i % 10, i < 5000 ? 95 : 98
}' > tires.csv

# One wheel in ten has that rim, and a quarter of those have an offset from 23 to 47, which clears.
awk 'BEGIN {
  print "name,code"
  for (i = 0; i < 10000; i++) printf "w%d,8.5Jx%d ET%d\n", i, 15 + i % 10, int(i / 10) % 100
}' > wheels.csv
cd ..

"$PROGRAM" suggest '245/40R19 98Y' '8.5Jx19 ET35' --studio studio --car coupe --top 1 > out
diff - out <<END
The best 1 of 125,000 alternatives for coupe, rated at least 98Y, with changes in millimeters
  #  tire           wheel         height  inner edge  outer edge  catalog names
  1  245/35R20 98Y  8.5Jx20 ET35  +0.9    0           0           t5005 on w355
END

# On the spacer, the offsets from 48 to 57 clear too. The bare ET35 still comes first in the catalog.
"$PROGRAM" suggest '245/40R19 98Y' '8.5Jx19 ET35' --studio studio --car coupe --top 2 --spacer 10 > out
diff - out <<END
The best 2 of 175,000 alternatives for coupe, rated at least 98Y, with changes in millimeters
  #  tire           wheel                        height  inner edge  outer edge  catalog names
  1  245/35R20 98Y  8.5Jx20 ET35                 +0.9    0           0           t5005 on w355
  2  245/35R20 98Y  8.5Jx20 ET45 + 10 mm spacer  +0.9    0           0           t5005 on w455
END
