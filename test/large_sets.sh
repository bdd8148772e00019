#!/bin/sh
# Finds the sets among 10,000 tires and 10,000 wheels, and checks the count and the winner. It's the
# hard case, where each tire has a size of its own and fits either axle on any wheel.
set -eu

mkdir studio
cd studio
printf 'rating,kg\n98,750\n' > loads.csv
printf 'rating,kmh\nY,300\n' > speeds.csv
cat > cars.csv <<END
name,inner_mm,outer_mm,max_height_mm,height_change_percent,min_rim_inches,min_rim_width_percent,max_rim_width_percent
roomy,200,200,720,10,18,70,100
END

# There are 100 heights, and 100 widths that make 4,950 pairs with the wider one behind.
awk 'BEGIN {
  print "name,marking"
  for (i = 9999; i >= 0; i--) printf "t%d,27.%02dx10.%02dR20 98Y\n", i, int(i / 100), i % 100
}' > tires.csv

awk 'BEGIN {
  print "name,code"
  for (i = 0; i < 10000; i++) printf "w%d,8.5Jx20 ET%d.%03d\n", i, 30 + int(i / 1000), i % 1000
}' > wheels.csv
cd ..

"$PROGRAM" sets '245/40R19 98Y' '8.5Jx19 ET35' '275/35R19 98Y' '8.5Jx19 ET35' \
  --studio studio --front roomy --rear roomy --rake 20 --top 1 > out
diff - out <<END
The best 1 of 49,500,000 sets for roomy and roomy, rated at least 98Y and 98Y, with changes in millimeters
  #  axle   tire                wheel             height  inner edge  outer edge   rake  catalog names
  1  front  27.00x10.00R20 98Y  8.5Jx20 ET35.000  +7.2    4.5 inward  4.5 outward  +1.8  t0 on w5000
     rear   27.00x10.83R20 98Y  8.5Jx20 ET35.000  +10.7   0.0 inward  0.0 outward        t83 on w5000
END
