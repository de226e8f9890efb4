#!/bin/sh
# Compares the processor time of histories, so that a slow or busy machine doesn't matter.
set -eu

# Runs a site with the catalog in `finds`, and prints the milliseconds that it took.
cost() {
  (STET_CORES=1 "$PROGRAM" "$1" finds --trials "$2" > "$1.report"; times > spent)
  awk -F '[ms ]+' 'NR == 2 { printf "%d\n", 1000 * (60 * ($1 + $3) + $2 + $4) }' spent
}

# Fails if a run took over twice as long as it should, beyond the clock's own error.
expect_near() {
  echo "$1: $2 ms, against $3"
  test "$2" -le $((2 * $3 + 200))
}

# An old deposit that no find meets adds next to no time.
cat > young <<'END'
occupation 1200 to 1400 20000 small pots
deposit 1200 to 1400 20 cm
interval 0 to 20 cm A
END
printf 'interval,kind,size,count\nA,pots,small,20000\n' > finds
{ echo 'deposit 2000000 BC to 10000 BC 300 cm'; cat young; } > old
alone=$(cost young 50)
together=$(cost old 50)
expect_near 'an old deposit' "$together" "$alone"
diff young.report old.report

# Nor does any other event before the drops, for few objects of many kinds or many of one, whether
# they're counted or matched.
for kinds in 1 50; do
  objects=$((5000 / kinds))
  awk -v kinds=$kinds -v objects=$objects 'BEGIN {
    print "interval,kind,size,count"
    for (k = 0; k < kinds; k++) printf "A,Ware %d,small,%d\n", k, objects
  }' > finds
  for amount in $objects some; do
    awk -v kinds=$kinds -v amount=$amount 'BEGIN {
      print "deposit 1200 to 1400 20 cm\ninterval 0 to 20 cm A"
      for (k = 0; k < kinds; k++) printf "occupation 1200 to 1400 %s small Ware %d\n", amount, k
    }' > young
    alone=$(cost young 20)
    for event in \
      'deposit 10000000 BC to 1200 300 cm' \
      'erosion 10000000 BC to 1200 300 cm leaving small' \
      'plowing 200000 BC to 1200 20 cm' \
      'burrowing 10000000 BC to 1400 all 90 to 99 cm 1 per century up 1 cm down 1 cm' \
      'occupation 2000000 BC to 1200 0 small flints'
    do
      { cat young; echo "$event"; } > old
      together=$(cost old 20)
      expect_near "$kinds kinds of $amount after $event" "$together" "$alone"
    done
  done
done

# A kind's own early occupation doesn't slow its later one.
printf 'interval,kind,size,count\nA,pots,small,5000\n' > finds
printf 'occupation 1200 to 1400 5000 small pots\ninterval 0 to 20 cm A\n' > young
{ cat young; echo 'occupation 2000000 BC to 1999000 BC 1 small pots'; } > old
alone=$(cost young 20)
together=$(cost old 20)
expect_near 'an early occupation' "$together" "$alone"

# Fails if the site in `field` is much slower with a plow and these burrowers than with each in turn.
plow_and_burrow() {
  { cat field; echo 'plowing 400 to 1974 20 cm'; } > plowed
  for burrower in "$@"; do echo "burrowing 400 to 1974 all $burrower"; done > burrowers
  cat field burrowers > burrowed
  cat plowed burrowers > both
  plowed=$(cost plowed 10)
  burrowed=$(cost burrowed 10)
  together=$(cost both 10)
  expect_near "a plow and $*" "$together" $((plowed + burrowed))
}

cat > bare <<'END'
occupation 100 to 400 20000 small pots
interval 0 to 20 cm A
interval 20 to 60 cm B
END
printf 'interval,kind,size,count\nA,pots,small,18000\nB,pots,small,2000\n' > finds
rarely='0.02 per century up 20 cm down 35 cm'
cp bare field
plow_and_burrow "0 to 50 cm $rarely"
plow_and_burrow "25 to 50 cm $rarely"

# That holds wherever the burrowers work and however many there are, for finds in the plowsoil or
# under it, and where the ground slowly moves.
for ground in '' 'deposit 399 to 400 30 cm' 'deposit 400 to 1974 2 cm' 'erosion 400 to 1974 2 cm'; do
  { cat bare; echo "$ground"; } > field
  echo "With ${ground:-still ground}:"
  plow_and_burrow "0 to 10 cm $rarely"
  plow_and_burrow "10 to 50 cm $rarely" "0 to 5 cm $rarely"
  plow_and_burrow '0 to 25 cm 1.5 per century up 3 cm down 3 cm'
  plow_and_burrow '60 to 90 cm 1000 per century up 3 cm down 3 cm'
done
