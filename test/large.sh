#!/bin/sh
# Runs the built program on a storehouse-sized catalog, and on the extremes of each number.
set -eu

# A 10,000-year mound with 50 kinds, 100 intervals and a row for each of 200,000 finds.
awk 'BEGIN {
  print "deposit 9000 BC to 1001 1000 cm"
  print "burrowing 9000 BC to 1001 all 0 to 40 cm 1 per century up 4 cm down 5 cm"
  for (k = 0; k < 50; k++) {
    start = 9000 - k * 170
    printf "occupation %d BC to %d BC 4000 small Ware %d\n", start, start - 170, k
  }
  for (i = 0; i < 100; i++) printf "interval %d to %d cm Spit %d\n", i * 10, i * 10 + 10, i
}' > mound
awk 'BEGIN {
  print "interval,kind,size,count"
  for (n = 0; n < 200000; n++) printf "Spit %d,Ware %d,small,1\n", n % 100, n / 4000
}' > finds
"$PROGRAM" mound finds --trials 4 > report
test "$(grep -c '^Spit [0-9]* *[0-9-]* *40 ' report)" = 5000

# Every kind can be matched instead.
sed 's/ 4000 small / some small /' mound > matched
"$PROGRAM" matched finds --trials 4 > report
test "$(grep -c "^Dropped to match the catalog's 4000: " report)" = 50
test "$(grep -c 'gave up' report)" = 0

# Trampling every kind to below the deepest interval leaves nothing to dig.
{ cat mound; echo 'trampling all 1000 to 100000 cm'; } > trodden
"$PROGRAM" trodden finds --trials 4 > report
test "$(grep -c 'The dig misses 4000.0' report)" = 50

# A ditto mark is found after any number of quoted notes.
awk '{ print $0 ",\"rim,\nworn\"" } END { print "Spit 1,Ware 1,small,1,\"" }' finds > noted
code=0
"$PROGRAM" mound noted 2> error || code=$?
test "$code" = 2
grep 'noted:400003: .*ditto mark' error > /dev/null

cat > extremes <<'END'
occupation 10000000 BC to 10000000 20 small Flint
deposit 10000000 BC to 10000000 100000 cm
erosion 1 to 2 100000 cm leaving small
plowing 1000000 BC to 1 100000 cm
burrowing 2 to 3 all 0 to 100000 cm 1000000 per century up 100000 cm down 100000 cm
interval 0 to 100000 cm Everything
END
printf 'interval,kind,size,count\nEverything,Flint,small,1000000000\n' > finds
"$PROGRAM" extremes finds --trials 4 --threshold 0.0001% --seed -9223372036854775808 > report
grep '^FLAGGED *Flint, small: 1000000000 in Everything' report > /dev/null

# The deepest rock that there can be is dug too.
cat > extremes <<'END'
occupation 10000000 BC to 1 20 small Flint
erosion 10000000 BC to 10000000 100000 cm leaving small
burrowing 9999999 to 10000000 all 0 to 100000 cm 1000000 per century up 0 cm down 100000 cm
interval 0 to 100000 cm Everything
bedrock 100000 cm
END
"$PROGRAM" extremes finds --trials 4 > report
grep '20.0 buried, .* The dig misses 0.0' report > /dev/null

# The deepest trampling stops on a rock that starts bare, so every find ends up on it.
cat > extremes <<'END'
occupation 10000000 BC to 10000000 20 small Flint
deposit 10000000 BC to 10000000 99999.9 cm
trampling small 99999.9 to 100000 cm
interval 99999.8 to 99999.9 cm Everything
bedrock 99999.9 cm
END
"$PROGRAM" extremes finds --trials 4 > report
grep '20.0 buried, .* The dig misses 0.0' report > /dev/null

# The longest occupations share the drops, and a trial that can dig none of them gives up.
cat > extremes <<'END'
occupation 10000000 BC to 9999999 some small Flint
occupation 10000000 BC to 9999999 some small Flint
occupation 1 to 2 99% small Flint
erosion 9999999 to 10000000 1 cm
interval 0 to 100000 cm Everything
END
printf 'interval,kind,size,count\nEverything,Flint,small,2\n' > finds
"$PROGRAM" extremes finds --trials 4 > report
grep "^Dropped to match the catalog's 2: mean 200.0, 95% range 200.$" report > /dev/null
