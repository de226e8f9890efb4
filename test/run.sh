#!/bin/sh
# Runs the built program, $PROGRAM, in an empty folder.
set -eu

cat > site <<'END'
occupation 1 to 401 300 small Roman pottery
deposit 1 to 1201 40 cm
occupation 1201 to 1401 100 small Glazed pottery
occupation 1 to 401 some small Tile
burrowing 1 to 1901 all 0 to 50 cm 1 per century up 3 cm down 5 cm
plowing 1401 to 1901 15 cm
interval 0 to 20 cm Upper
interval 20 to 60 cm Lower
interval 150 to 160 cm Sondage
END
printf 'interval,kind,size,count\nLower,Glazed pottery,small,1\nSondage,Glazed pottery,small,1\n' > finds
printf 'Lower,Tile,small,40\n' >> finds

# Burrowing explains the sherd in Lower, but not the one in Sondage.
"$PROGRAM" site finds > report
grep '^Sondage.*FLAGGED' report > /dev/null
test "$(grep -c '^Lower.*FLAGGED' report)" = 0

# The report doesn't depend on how many cores share the trials.
for cores in 1 3; do
  STET_CORES=$cores "$PROGRAM" site finds > again
  diff report again
done

code=0
"$PROGRAM" site missing 2> error || code=$?
test "$code" = 2
grep 'no such file or folder' error > /dev/null
