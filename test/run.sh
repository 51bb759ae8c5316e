#!/bin/sh
# Runs the built program, $PROGRAM, on the example, and on what only a real disk has.
set -eu
example=$(dirname "$0")/../example
cp "$example"/*.csv .

migrate() {
  "$PROGRAM" --revisions revisions.csv --ranges ranges.csv "$@" > printed 2> errors
}

expect_exit() {
  expected=$1
  shift
  code=0
  migrate "$@" || code=$?
  [ "$code" = "$expected" ] || { echo "$*: exit $code, not $expected: $(cat errors)"; exit 1; }
}

expect_exit 0 --sightings sightings.csv --out results
diff - printed <<END
Life list: 7 species as recorded, 8 now (4 gained, 3 lost).
12 sightings: 4 unchanged, 5 changed, 3 ambiguous.
Wrote checklists.csv and report.txt in results
END

# A second run gives the same results, however the folder is written.
cp -R results first
expect_exit 0 --sightings sightings.csv --out results/
diff -r first results

# An empty folder will do, but a link to one won't.
mkdir empty
ln -s empty link
expect_exit 3 --sightings sightings.csv --out link
[ -L link ]
[ -z "$(ls -A empty)" ]
expect_exit 0 --sightings sightings.csv --out empty
diff -r first empty

# An input that's reached through a link is still safe.
cp sightings.csv results/checklists.csv
ln -s results/checklists.csv linked.csv
expect_exit 2 --sightings linked.csv --out results
cmp sightings.csv results/checklists.csv

# A file that isn't UTF-8 is refused, and nothing is written.
printf 'date,species,location\n2001-01-01,R\374ppell,Kenya\n' > latin.csv
expect_exit 2 --sightings latin.csv --out new
[ ! -e new ]

# The numbered list changes no other result, and is saved through a link.
ln -s life.csv to_life.csv
expect_exit 0 --sightings sightings.csv --out listed --list to_life.csv
diff -r first listed
[ "$(tail -n 1 life.csv)" = '8,Canada Goose,2012-10-06,US/Nevada/Reno,Canada Goose' ]

# But no link lets it overwrite an input, or a result that isn't there until the run saves it.
ln -s sightings.csv soft.csv
ln sightings.csv hard.csv
expect_exit 2 --sightings sightings.csv --out new --list soft.csv
expect_exit 2 --sightings sightings.csv --out new --list hard.csv
cmp sightings.csv "$example/sightings.csv"
[ ! -e new ]
ln -s new/checklists.csv dangling.csv
expect_exit 2 --sightings sightings.csv --out new --list dangling.csv
diff -r first new
