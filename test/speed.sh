#!/bin/sh
# Compares the processor time of histories, so that a slow or busy machine doesn't matter.
set -eu

# Runs a site with the catalog in `finds`, and prints the milliseconds that it took.
cost() {
  (STET_CORES=1 "$PROGRAM" "$1" finds --trials "$2" > "$1.report"; times > spent)
  awk -F '[ms ]+' 'NR == 2 { printf "%d\n", 1000 * (60 * ($1 + $3) + $2 + $4) }' spent
}

# Fails if a run took over twice as long as it should, beyond the clock's own error.
expect_near() {
  echo "$1: $2 ms, against $3"
  test "$2" -le $((2 * $3 + 200))
}

# An old deposit that no find meets adds next to no time.
cat > young <<'END'
occupation 1200 to 1400 20000 small pots
deposit 1200 to 1400 20 cm
interval 0 to 20 cm A
END
printf 'interval,kind,size,count\nA,pots,small,20000\n' > finds
{ echo 'deposit 2000000 BC to 10000 BC 300 cm'; cat young; } > old
alone=$(cost young 50)
together=$(cost old 50)
expect_near 'an old deposit' "$together" "$alone"
diff young.report old.report
