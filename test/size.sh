#!/bin/sh
# Times the built program on more than any birder has: 500,000 sightings of 11,000 species, with
# 4,000 revisions and 300,000 ranges.
set -eu

awk 'BEGIN {
  print "date,change,from,to,by_location"
  for (n = 0; n < 3000; n++) printf "%d-07-01,split,Bird %05d,East %05d;West %05d,yes\n", 1990 + n % 20, n, n, n
  for (n = 0; n < 1000; n++) printf "2020-07-01,lump,East %05d;West %05d,Whole %05d,\n", n, n, n
}' > revisions.csv
awk 'BEGIN {
  print "species,region"
  for (n = 0; n < 3000; n++) for (state = 0; state < 50; state++) {
    printf "East %05d,Land/State %d\nWest %05d,Land/State %d\n", n, state, n, state + 40
  }
}' > ranges.csv
awk 'BEGIN {
  print "date,species,location"
  for (n = 0; n < 500000; n++) printf "%d-05-01,Bird %05d,Land/State %d/Site %d\n", 1970 + n % 53, n % 11000, n % 97, n % 1009
}' > sightings.csv

start=$(date +%s)
"$PROGRAM" --sightings sightings.csv --revisions revisions.csv --ranges ranges.csv --out results > printed
echo "500,000 sightings took $(( $(date +%s) - start )) s"

grep -qF 'Life list: 11000 species as recorded, 13000 now (5000 gained, 3000 lost).' printed

# Every sighting is there once, in its place, with its original name.
tail -n +2 sightings.csv > expected
awk -F, 'NR > 1 { print $1 "," $4 "," $3 }' results/checklists.csv | cmp - expected

# Their whole history ends at the life list, and changes nothing else.
start=$(date +%s)
"$PROGRAM" --sightings sightings.csv --revisions revisions.csv --ranges ranges.csv --out history \
  --until 9999-12-31 --list life.csv > printed
echo "With their history and numbered list they took $(( $(date +%s) - start )) s"

grep -qF 'History until 9999-12-31: 0 species before, 13000 after (' printed
cmp results/checklists.csv history/checklists.csv
sed '/^History /,/^$/d; /^Life list on /,/^$/d' history/report.txt | cmp - results/report.txt
awk '/^Life list \(/, /^$/ { if (/^  /) print "  " $1, $2 }' results/report.txt > expected
awk '/^Life list on /, /^$/ { if (/^  /) print }' history/report.txt | cmp - expected

# The numbered list has the first settled row of each species in the checklists.
tail -n +2 results/checklists.csv | LC_ALL=C sort -s -t, -k1,1 | awk -F, -v OFS=, '
  BEGIN { print "number,species,date,location,original_species" }
  $5 != "ambiguous" && !met[$2]++ { print ++number, $2, $1, $3, $4 }' | cmp - life.csv
