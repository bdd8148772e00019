#!/bin/sh
# Runs README.md's examples on the folder example/. They're read from README.md, so that it can't
# drift from the program.
set -eu

project=$(dirname "$0")/..
cp "$project/README.md" .
mkdir example tmp
cp "$project"/example/*.csv example
ln -s "$PROGRAM" tmp/main

# Each listing that README.md shows is the indented block after the line that introduces it.
sed -n '/ranks the catalog.s alternatives:$/,/^[A-Z]/s/^    //p' README.md > listing
test -s listing
sed -n '/wheel on the spacer:$/,/^[A-Z]/s/^    //p' README.md > spaced
test -s spaced
sed -n '/ranks the catalog.s matched sets:$/,/^[A-Z]/s/^    //p' README.md > sets
test -s sets

sed -n 's|^    \(tmp/main .*\)|\1|p' README.md > commands
sh -e commands > out
diff - out <<END
$(cat listing spaced sets)
Tire 245/40R19 98Y
  width           245.0 mm
  sidewall        98.0 mm (40% of the width)
  rim diameter    482.6 mm (19 in)
  overall height  678.6 mm
  load index      98 (750 kg)
  speed symbol    Y (300 km/h)

Tire 31x10.50R15
  width           266.7 mm
  sidewall        203.2 mm (76.19% of the width)
  rim diameter    381.0 mm (15 in)
  overall height  787.4 mm
  ratings         not marked

Wheel 8.5Jx19 ET35
  width         215.9 mm (8.5 in)
  rim diameter  482.6 mm (19 in)
  offset        35.0 mm
In millimeters, with edges measured from the center of the hub's face
                    now           new           change
  overall height    678.6         686.5         +7.9
  sidewall          98.0          89.3          -8.8
  tire width        245.0         255.0         +10.0
  rim width         215.9         228.6         +12.7
  tire, inner edge  157.5 inward  169.5 inward  12.0 inward
  tire, outer edge  87.5 outward  85.5 outward  2.0 inward
  rim, inner edge   143.0 inward  156.3 inward  13.4 inward
  rim, outer edge   73.0 outward  72.3 outward  0.7 inward
  tire, top edge    339.3 up      343.3 up      4.0 up

This is within the limits for coupe.
END

# Each marking in README.md's table is read as the notation that its row names.
sed -n '/^## Markings/,/^These are refused/p' README.md | grep '^|.*`' > rows
test -s rows
while IFS='|' read -r _ notation examples _; do
  echo "$examples" | grep -o '`[^`]*`' | tr -d '`' > markings
  while read -r marking; do
    tmp/main decode "$marking" > out
    case "$notation:$(head -n 1 out)" in
      *" tire :Tire "* | " Wheel :Wheel "*) ;;
      *) echo "$marking is listed under$notation, but was read as: $(cat out)"; exit 1 ;;
    esac
  done < markings
done < rows

# README.md has no command for the example's other car, which takes the inch-based sizes.
tmp/main suggest '31x10.50R15LT 109Q' '15x8 ET-19' --studio example --car truck > out
diff - out <<END
2 alternatives for truck, rated at least 109Q, with changes in millimeters
  #  tire                  wheel         height  inner edge  outer edge  catalog names
  1  LT265/70R17 121/118S  17x8.5 ET-10  +15.4   8.2 inward  9.9 inward  Trail 17 on Beadlock 17
  2  LT265/75R16 123/120R  16x8 ET-12    +16.5   6.2 inward  7.9 inward  Trail 16 on Steel 16
END
