#!/bin/sh
# Compares the processor time of histories, so that a slow machine doesn't matter.
set -eu

# Runs a site with the catalog in `finds`, and prints the milliseconds that it took.
cost() {
  (STET_CORES=1 "$PROGRAM" "$1" finds --trials "$2" > "$1.report" && times > spent) || return
  awk -F '[ms ]+' 'NR == 2 { printf "%d\n", 1000 * (60 * ($1 + $3) + $2 + $4) }' spent
}

# Given a label, trials and sites, fails if the first site takes over twice as long as the others
# together, beyond the clock's own error. Other work on the machine upsets times, so it has 5 tries.
expect_near() {
  label=$1 trials=$2 site=$3
  shift 3
  for _ in 1 2 3 4 5; do
    apart=0
    for other in "$@"; do
      taken=$(cost "$other" "$trials")
      apart=$((apart + taken))
    done
    taken=$(cost "$site" "$trials")
    echo "$label: $taken ms, against $apart"
    if [ "$taken" -le $((2 * apart + 200)) ]; then return; fi
  done
  return 1
}

# An old deposit that no find meets adds next to no time.
cat > young <<'END'
occupation 1200 to 1400 20000 small pots
deposit 1200 to 1400 20 cm
interval 0 to 20 cm A
END
printf 'interval,kind,size,count\nA,pots,small,20000\n' > finds
{ echo 'deposit 2000000 BC to 10000 BC 300 cm'; cat young; } > old
expect_near 'an old deposit' 50 old young
diff young.report old.report

# Nor does any other event before the drops, for few objects of many kinds or many of one, whether
# they're counted or matched.
for kinds in 1 50; do
  objects=$((5000 / kinds))
  awk -v kinds=$kinds -v objects=$objects 'BEGIN {
    print "interval,kind,size,count"
    for (k = 0; k < kinds; k++) printf "A,Ware %d,small,%d\n", k, objects
  }' > finds
  for amount in $objects some; do
    awk -v kinds=$kinds -v amount=$amount 'BEGIN {
      print "deposit 1200 to 1400 20 cm\ninterval 0 to 20 cm A"
      for (k = 0; k < kinds; k++) printf "occupation 1200 to 1400 %s small Ware %d\n", amount, k
    }' > young
    for event in \
      'deposit 10000000 BC to 1200 300 cm' \
      'erosion 10000000 BC to 1200 300 cm leaving small' \
      'plowing 200000 BC to 1200 20 cm' \
      'burrowing 10000000 BC to 1400 all 90 to 99 cm 1 per century up 1 cm down 1 cm' \
      'occupation 2000000 BC to 1200 0 small flints'
    do
      { cat young; echo "$event"; } > old
      expect_near "$kinds kinds of $amount after $event" 20 old young
    done
  done
done

# A kind's own early occupation doesn't slow its later one.
printf 'interval,kind,size,count\nA,pots,small,5000\n' > finds
printf 'occupation 1200 to 1400 5000 small pots\ninterval 0 to 20 cm A\n' > young
{ cat young; echo 'occupation 2000000 BC to 1999000 BC 1 small pots'; } > old
expect_near 'an early occupation' 20 old young

# Fails if the site in `field` is much slower with both a plow and these burrowers than with each.
plow_and_burrow() {
  { cat field; echo 'plowing 400 to 1974 20 cm'; } > plowed
  for burrower in "$@"; do echo "burrowing 400 to 1974 all $burrower"; done > burrowers
  cat field burrowers > burrowed
  cat plowed burrowers > both
  expect_near "a plow and $*" 10 both plowed burrowed
}

cat > bare <<'END'
occupation 100 to 400 20000 small pots
interval 0 to 20 cm A
interval 20 to 60 cm B
END
printf 'interval,kind,size,count\nA,pots,small,18000\nB,pots,small,2000\n' > finds
rarely='0.02 per century up 20 cm down 35 cm'
cp bare field
plow_and_burrow "0 to 50 cm $rarely"
plow_and_burrow "25 to 50 cm $rarely"

# That holds wherever the burrowers work and however many there are, for finds in the plowsoil or
# under it, and where the ground slowly moves.
for ground in '' 'deposit 399 to 400 30 cm' 'deposit 400 to 1974 2 cm' 'erosion 400 to 1974 2 cm'
do
  { cat bare; echo "$ground"; } > field
  echo "With ${ground:-still ground}:"
  plow_and_burrow "0 to 10 cm $rarely"
  plow_and_burrow "10 to 50 cm $rarely" "0 to 5 cm $rarely"
  plow_and_burrow '0 to 25 cm 1.5 per century up 3 cm down 3 cm'
  plow_and_burrow '60 to 90 cm 1000 per century up 3 cm down 3 cm'
done
