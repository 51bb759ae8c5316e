#!/bin/sh
# Ranges listed by county shouldn't slow the program down: here 100,000 sightings meet 150 splits
# and 150 lumps, of species that have thousands of counties each. It takes a few seconds.
set -eu

awk 'BEGIN {
  print "date,change,from,to,by_location"
  for (n = 0; n < 150; n++) {
    printf "2000-07-01,split,Old %d,A %d;B %d,yes\n2010-07-01,lump,A %d;C %d,A %d,\n", n, n, n, n, n, n
  }
}' > revisions.csv
awk 'BEGIN {
  print "species,region"
  for (n = 0; n < 150; n++) for (at = 0; at < 3100; at++) {
    county = sprintf("US/State %d/County %d", at % 50, at)
    if (at < 2400) print "A " n "," county
    if (at > 2000) print "B " n "," county
    if (at < 1200) print "C " n "," county
  }
}' > ranges.csv
awk 'BEGIN {
  print "date,species,location"
  for (n = 0; n < 100000; n++) {
    at = n * 7 % 3100
    printf "1990-05-01,Old %d,US/State %d/County %d/Site\n", n % 150, at % 50, at
  }
}' > sightings.csv

timeout 60 "$PROGRAM" --sightings sightings.csv --revisions revisions.csv --ranges ranges.csv \
  --out results > printed || { echo "exit $?, where 124 means over a minute"; exit 1; }
grep -qF '100,000 sightings: 0 unchanged, 48374 changed, 51626 ambiguous.' printed
