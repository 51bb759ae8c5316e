#!/bin/sh
# The time for a sighting shouldn't grow with the length of a range, however a split and a later
# lump are described. Each run takes a second or two, and minutes if it goes through a whole range.
set -eu

cat > revisions.csv <<END
date,change,from,to,by_location
2000-07-01,split,Old,A;B,yes
2010-07-01,lump,A;C,A,
END

# Lists a species in the states from `first` to `last`, whole or as 200 counties each.
range() {
  awk -v species="$1" -v scale="$2" -v first="$3" -v last="$4" 'BEGIN {
    for (state = first; state <= last; state++) {
      if (scale == "state") print species ",Land/" state
      else for (county = 0; county < 200; county++) print species ",Land/" state "/" county
    }
  }'
}

# The lump A has states 0 to 149, where C accounts for 0 to 99. B has the last 50.
for lump in county land; do
  for other in county state; do
    {
      echo species,region
      if [ $lump = land ]; then echo A,Land; else range A county 0 149; fi
      range C $other 0 99
      range B county 150 199
    } > ranges.csv

    awk 'BEGIN {
      print "date,species,location"
      for (n = 0; n < 100000; n++) {
        county = "/" int(n / 200) % 200
        print "1990-05-01,Old,Land/" n % 200 (n < 10000 ? "" : n < 50000 ? county : county "/Site " n)
      }
    }' > sightings.csv

    timeout 30 "$PROGRAM" --sightings sightings.csv --revisions revisions.csv --ranges ranges.csv \
      --out results > printed || { echo "$lump and $other: exit $?, where 124 means slow"; exit 1; }

    # If A is listed for the whole land, it's in B's states too.
    if [ $lump = land ]; then counts='25000 changed, 75000'; else counts='50000 changed, 50000'; fi
    grep -qF "0 unchanged, $counts ambiguous." printed
  done
done
