// These tests run the real main on a simulated machine.
import unicode
import server/scenarios { CommandResult, run_command, start_command }
import ./scenes/command {
  expect_refusal, expect_report, refusal, run_drift, with_files, with_header,
}
import ./scenes/sites { Bag, plowed_site, shallow_site, still_finds, still_site, two_layer_site }

with scenarios

// Ways to type one part of a name.
const spellings: List<List<Text>> = [
  ["i", "ı", "I", "İ", "I\u{307}"],
  ["έ", "ε", "Ε", "Έ", "ε\u{301}", "ἔ"],
  ["ϊ", "ι", "Ι", "Ϊ", "ΐ", "ῖ"],
  ["σ", "ς", "Σ"],
  ["é", "É", "e\u{301}", "e\u{ad}\u{301}"],
  ["'", "’"],
  ["x", "x\u{ad}", "\u{200b}X", "\u{2060}x\u{feff}"],
]

fn spell(parts: [u8], ways: [u8]) -> Text {
  var name = ""
  for at, part in parts {
    choices = spellings[Int(part) % spellings.size]
    name += choices[Int(ways[at]) % choices.size]
  }

  name
}

// Has one name as a kind, a size and an interval, in every place that can hold one.
fn run_with_names(names: [Text]) -> CommandResult {
  site = """
    burrowing 1 to 200 {names[0]} 0 to 9 cm 5 per century up 0 cm down 4 cm
    occupation 100 to 200 9 {names[1]} {names[2]}
    occupation 1 to 100 5 {names[3]} {names[4]}
    deposit 100 to 200 2 cm
    erosion 200 to 300 9 cm leaving {names[5]}
    trampling {names[6]} 0 to 4 cm
    interval 0 to 1 cm {names[7]}
    """
  run_drift(site, with_header("{names[8]},{names[9]},{names[10]},7"), "--trials 5")
}

// Returns what the two tables say of the trials: the captions, and each row's mean and range.
fn simulated_figures(site: Str, rows: Str, seed: Int) -> List<Text> {
  report = run_drift(site, with_header(rows), "--trials 20 --seed {seed}").stdout
  var figures = List<Text>()
  for table in report.split_text("\n\n").list()[1..3] {
    for at, line in table.lines() {
      figures.push(if at < 4 { line } else { line.words().list()[3..5].join(" ") })
    }
  }

  figures
}

const example_site: Str = embed "../examples/mill-field.site"
const example_finds: Str = embed "../examples/mill-field.csv"

// The last of these rows is a stray.
fn noted_finds(first: Str, second: Str, third: Str) -> Text {
  """
    interval,kind,size,count,notes
    A,pots,small,5,{first}
    A,pots,small,4,{second}
    B,pots,small,1,{third}

    """
}

test "worms sink finds to the bedrock, and the lowest interval holds them" {
  site = """
    occupation 900 to 1000 3 large flint
    occupation 1000 to 1100 10 small pots
    deposit 1000 to 1100 10 cm
    deposit 1600 to 1700 5 cm
    burrowing 1100 to 1600 small 0 to 50 cm 50 per century up 0 cm down 5 cm
    interval 0 to 10 cm A
    interval 10 to 15 cm B
    bedrock 15 cm
    """
  expected = """
    flint, large
    3 dropped. On average 3.0 buried, 0.0 on the surface, 0.0 eroded away. The dig misses 0.0.
    interval     cm  catalog  mean  95% range  as many
    A          0-10        0  0.00          0
    B         10-15        3  3.00          3     100%

    pots, small
    10 dropped. On average 10.0 buried, 0.0 on the surface, 0.0 eroded away. The dig misses 0.0.
    interval     cm  catalog   mean  95% range  as many
    A          0-10        0   0.00          0
    B         10-15       10  10.00         10     100%

    No find lies outside its own layer, and no entry is flagged.
    """
  expect_report(site, with_header("B,flint,large,3\nB,pots,small,10"), expected)
}

test "worms that end just at the rock lift its finds, and those that end above it don't" {
  site = """
    occupation 50 to 100 6 small pots
    occupation 50 to 100 3 large flint
    deposit 100 to 200 20 cm
    burrowing 200 to 700 small 0 to 20 cm 50 per century up 5 cm down 0 cm
    burrowing 200 to 700 large 0 to 19.9 cm 50 per century up 5 cm down 0 cm
    interval 0 to 10 cm A
    interval 10 to 20 cm B
    bedrock 20 cm
    """
  expected = """
    pots, small
    6 dropped. On average 0.0 buried, 6.0 on the surface, 0.0 eroded away. The dig misses 0.0.
    interval     cm  catalog  mean  95% range  as many
    A          0-10        6  6.00          6     100%
    B         10-20        0  0.00          0

    flint, large
    3 dropped. On average 3.0 buried, 0.0 on the surface, 0.0 eroded away. The dig misses 0.0.
    interval     cm  catalog  mean  95% range  as many
    A          0-10        0  0.00          0
    B         10-20        3  3.00          3     100%

    1 oddity, 0 flagged
    ordinary  pots, small: 6 in A, above its own layer
              Mixing alone put at least that many there in 2,000 of 2,000 trials (100%).
    """
  expect_report(site, with_header("A,pots,small,6\nB,flint,large,3"), expected)
}

test "worms that end at the rock give the same report as worms that could go deeper" {
  site = """
    occupation 1 to 101 20 small pots
    deposit 1 to 301 30 cm
    burrowing 1 to 1001 small 0 to 30 cm 5 per century up 8 cm down 9 cm
    interval 0 to 20 cm A
    bedrock 30 cm
    """
  finds = with_header("A,pots,small,7")
  to_the_rock = run_drift(site, finds, "--trials 200").stdout
  expect run_drift(site.replace("0 to 30 cm", "0 to 50 cm"), finds, "--trials 200")
    == CommandResult { stdout: to_the_rock }
}

test "a no-break space in a kind's name doesn't make it another kind" {
  site = """
    occupation 1 to 51 8 small Roman pots
    occupation 51 to 101 20 small Roman\u{a0}pots
    interval 0 to 10 cm A
    """
  expected = """
    Roman pots, small
    28 dropped. On average 0.0 buried, 28.0 on the surface, 0.0 eroded away. The dig misses 0.0.
    interval    cm  catalog   mean  95% range  as many
    A         0-10       28  28.00         28     100%

    No find lies outside its own layer, and no entry is flagged.
    """
  expect_report(site, with_header("A,Roman pots,small,28"), expected)
}

test "Turkish and Greek capitals, and pasted characters, don't make another kind" {
  site = """
    occupation 100 to 200 10 iri seramik
    occupation 1 to 100 3 İRİ SERAMİK
    occupation 100 to 200 10 iri αμφορέας
    occupation 1 to 100 3 iri ΑΜΦΟΡΕΑΣ
    occupation 100 to 200 10 iri potter's waste
    occupation 1 to 100 3 iri pot\u{ad}ter’s waste\u{200b}
    deposit 100 to 200 10 cm
    deposit 200 to 300 5 cm
    interval 0 to 15 cm Fill
    interval 15 to 25 cm Base
    """
  rows = """
    FİLL,seramık,iri,10
    Base,seramik,iri,3
    Fill,αμφορέας,iri,10
    Base,ΑΜΦΟΡΕΑΣ,iri,3
    Fill,potter's waste,iri,10
    Base,potter’s waste,iri,3
    """
  figures = """
    13 dropped. On average 13.0 buried, 0.0 on the surface, 0.0 eroded away. The dig misses 0.0.
    interval     cm  catalog   mean  95% range  as many
    Fill       0-15       10  10.00         10     100%
    Base      15-25        3   3.00          3     100%
    """
  tables = ["seramik", "αμφορέας", "potter's waste"].map(kind => "{kind}, iri\n{figures}\n\n")
  expect_report(
    site,
    with_header(rows),
    "{tables.join("")}No find lies outside its own layer, and no entry is flagged.",
  )
}

test "however a name is spelled in each place, the report goes by the line that brings it in" (
  parts: [u8; 3],
  ways: [[u8; 3]; 11],
) {
  names = ways.map(way => spell(parts, way))
  result = run_with_names(names)
  expect result.exit_code == 0
  expect result.stdout.contains("\n{names[2]}, {unicode.name_key(names[1])}\n14 dropped.")
  expect result == run_with_names([1, 1, 2, 1, 2, 1, 1, 7, 7, 2, 1].map(at => names[at]))
}

test "a comment with no space after its # doesn't make another kind" {
  site = """
    #1 trench
    occupation 100 to 150 4 small pots
    occupation 150 to 200 6 small pots #guess
    deposit 200 to 300 5 cm
    interval 0 to 10 cm Spit #3 #?check
    """
  expected = """
    pots, small
    10 dropped. On average 10.0 buried, 0.0 on the surface, 0.0 eroded away. The dig misses 0.0.
    interval    cm  catalog   mean  95% range  as many
    Spit #3   0-10       10  10.00         10     100%

    No find lies outside its own layer, and no entry is flagged.
    """
  expect_report(site, with_header("Spit #3,pots,small,10"), expected)
}

test "a comment that ends in a lone CR doesn't hide the next line's event" {
  site = "occupation 100 to 200 10 small pots\ndeposit 200 to 300 5 cm\r\n"
    + "# Hillwash\rdeposit 300 to 900 10 cm\n"
    + "interval 0 to 10 cm A\rinterval 10 to 20 cm B\n"
  expected = """
    pots, small
    10 dropped. On average 10.0 buried, 0.0 on the surface, 0.0 eroded away. The dig misses 0.0.
    interval     cm  catalog   mean  95% range  as many
    A          0-10        0   0.00          0
    B         10-20       10  10.00         10     100%

    No find lies outside its own layer, and no entry is flagged.
    """
  expect_report(site, with_header("B,pots,small,10"), expected)
}

test "one size of a kind is matched while another keeps its count" {
  site = """
    occupation 100 to 200 8 large pots
    occupation 200 to 290 some small pots
    deposit 100 to 300 20 cm
    interval 0 to 10 cm A
    interval 10 to 20 cm B
    """
  expected = """
    pots, large
    8 dropped. On average 8.0 buried, 0.0 on the surface, 0.0 eroded away. The dig misses 0.0.
    interval     cm  catalog  mean  95% range  as many
    A          0-10        0  0.00          0
    B         10-20        7  8.00          8     100%

    pots, small
    Dropped to match the catalog's 6: mean 6.0, 95% range 6.
    On average 6.0 buried, 0.0 on the surface, 0.0 eroded away. The dig misses 0.0.
    interval     cm  catalog  mean  95% range  as many
    A          0-10        5  6.00          6     100%
    B         10-20        1  0.00          0       0%  FLAGGED

    1 oddity, 1 flagged
    FLAGGED   pots, small: 1 in B, below its own layer
              Mixing alone put at least that many there in 0 of 2,000 trials (0%).

    Cautions
    - pots, large: the catalog has 7 in all, but trials dig 8. Check the number dropped.
    - Flags can come by chance: judged like the catalog, 0 of 2,000 trials (0%) get one.
    """
  expect_report(site, with_header("B,pots,large,7\nA,pots,small,5\nB,pots,small,1"), expected)
}

test "shares and `some` are matched together, and with none cataloged none is dropped" {
  site = """
    occupation 100 to 120 75% small pots
    occupation 120 to 150 some small pots
    occupation 150 to 200 some small pots
    occupation 200 to 290 100% large flint
    deposit 100 to 300 20 cm
    interval 10 to 20 cm B
    """
  expected = """
    pots, small
    Dropped to match the catalog's 12: mean 12.0, 95% range 12.
    On average 12.0 buried, 0.0 on the surface, 0.0 eroded away. The dig misses 0.0.
    interval     cm  catalog   mean  95% range  as many
    B         10-20       12  12.00         12     100%

    flint, large
    Dropped to match the catalog's 0: mean 0.0, 95% range 0.
    On average 0.0 buried, 0.0 on the surface, 0.0 eroded away. The dig misses 0.0.
    interval     cm  catalog  mean  95% range  as many
    B         10-20        0  0.00          0

    No find lies outside its own layer, and no entry is flagged.
    """
  expect_report(site, with_header("B,pots,small,12"), expected)
}

test "trials that give up are judged as they stand, with both cautions" {
  site = """
    occupation 200 to 300 some small pots
    deposit 100 to 300 20 cm
    erosion 400 to 500 10 cm
    interval 0 to 10 cm A
    interval 10 to 20 cm B
    """
  expected = """
    pots, small
    Dropped to match the catalog's 3: mean 300.0, 95% range 300.
    On average 0.0 buried, 0.0 on the surface, 300.0 eroded away. The dig misses 0.0.
    interval     cm  catalog  mean  95% range  as many
    A          0-10        3  0.00          0       0%  FLAGGED
    B         10-20        0  0.00          0

    1 oddity, 1 flagged
    FLAGGED   pots, small: 3 in A, though its own layer was eroded away
              Mixing alone put at least that many there in 0 of 2,000 trials (0%).

    Cautions
    - pots, small: 2,000 of 2,000 trials (100%) gave up before digging the catalog's 3. Check the history and the intervals.
    - pots, small: its own layer wasn't dug, so check that the number dropped is plausible.
    - Flags can come by chance: judged like the catalog, 0 of 2,000 trials (0%) get one.
    """
  expect_report(site, with_header("A,pots,small,3"), expected)
}

test "a matched kind is cautioned if only its strays were dug" {
  site = """
    occupation 100 to 200 some small pots
    deposit 100 to 200 10 cm
    burrowing 200 to 700 all 0 to 50 cm 50 per century up 0 cm down 5 cm
    interval 10 to 20 cm B
    bedrock 20 cm
    """
  expected = """
    pots, small
    Dropped to match the catalog's 4: mean 4.0, 95% range 4.
    On average 4.0 buried, 0.0 on the surface, 0.0 eroded away. The dig misses 0.0.
    interval     cm  catalog  mean  95% range  as many
    B         10-20        4  4.00          4     100%

    1 oddity, 0 flagged
    ordinary  pots, small: 4 in B, below its own layer
              Mixing alone put at least that many there in 2,000 of 2,000 trials (100%).

    Cautions
    - pots, small: its own layer wasn't dug, so check that the number dropped is plausible.
    """
  expect_report(site, with_header("B,pots,small,4"), expected)
}

test "the trials are the same whichever intervals the catalog's finds are in" (
  bags: [Bag; 4],
  seed: u8,
) {
  site = plowed_site.replace("8 small", "some small").replace("3 small", "some small")
    + "\nerosion 1400 to 1500 9 cm"
  rows = bags.map(bag => bag.row()).join("\n")
  expect simulated_figures(site, rows, seed)
    == simulated_figures(site, rows.replace("top,", "base,"), seed)
}

test "trodden finds are ordinary below their own layer, but no deeper" {
  site = """
    occupation 1200 to 1400 5 small pots
    occupation 1200 to 1400 3 large pots
    deposit 1400 to 1500 10 cm
    trampling small 2 to 4 cm
    interval 0 to 10 cm Cover
    interval 10 to 12 cm Floor
    interval 12 to 14 cm Sand
    interval 14 to 20 cm Clay
    """
  expected = """
    pots, small
    5 dropped. On average 5.0 buried, 0.0 on the surface, 0.0 eroded away. The dig misses 0.0.
    interval     cm  catalog  mean  95% range  as many
    Cover      0-10        0  0.00          0
    Floor     10-12        0  0.00          0
    Sand      12-14        4  5.00          5     100%
    Clay      14-20        1  0.00          0       0%  FLAGGED

    pots, large
    3 dropped. On average 3.0 buried, 0.0 on the surface, 0.0 eroded away. The dig misses 0.0.
    interval     cm  catalog  mean  95% range  as many
    Cover      0-10        0  0.00          0
    Floor     10-12        3  3.00          3     100%
    Sand      12-14        0  0.00          0
    Clay      14-20        0  0.00          0

    2 oddities, 1 flagged
    FLAGGED   pots, small: 1 in Clay, below its own layer
              Mixing alone put at least that many there in 0 of 2,000 trials (0%).
    ordinary  pots, small: 4 in Sand, below its own layer
              Mixing alone put at least that many there in 2,000 of 2,000 trials (100%).

    Cautions
    - Flags can come by chance: judged like the catalog, 0 of 2,000 trials (0%) get one.
    """
  expect_report(
    site,
    with_header("Sand,pots,small,4\nClay,pots,small,1\nFloor,pots,large,3"),
    expected,
  )
}

test "`all` treads every size, whether it's counted or matched" {
  site = """
    occupation 1200 to 1400 some small pots
    occupation 1200 to 1400 2 large pots
    deposit 1200 to 1400 2 cm
    trampling all 2 to 3 cm
    interval 0 to 2 cm Floor
    interval 2 to 4.9 cm Sand
    """
  expected = """
    pots, small
    Dropped to match the catalog's 6: mean 6.0, 95% range 6.
    On average 6.0 buried, 0.0 on the surface, 0.0 eroded away. The dig misses 0.0.
    interval     cm  catalog  mean  95% range  as many
    Floor       0-2        0  0.00          0
    Sand      2-4.9        6  6.00          6     100%

    pots, large
    2 dropped. On average 2.0 buried, 0.0 on the surface, 0.0 eroded away. The dig misses 0.0.
    interval     cm  catalog  mean  95% range  as many
    Floor       0-2        0  0.00          0
    Sand      2-4.9        2  2.00          2     100%

    2 oddities, 0 flagged
    ordinary  pots, small: 6 in Sand, below its own layer
              Mixing alone put at least that many there in 2,000 of 2,000 trials (100%).
    ordinary  pots, large: 2 in Sand, below its own layer
              Mixing alone put at least that many there in 2,000 of 2,000 trials (100%).
    """
  expect_report(site, with_header("Sand,pots,small,6\nSand,pots,large,2"), expected)
}

test "the plow leaves finds that were trodden below it" {
  site = """
    occupation 1200 to 1400 4 small pots
    occupation 1200 to 1400 7 large pots
    deposit 1600 to 1700 2 cm
    plowing 1200 to 1500 8 cm
    trampling small 8 to 9 cm
    trampling large 0 to 8 cm
    interval 0 to 2 cm Turf
    interval 2 to 10 cm Plowsoil
    interval 10 to 11 cm Subsoil
    """
  expected = """
    pots, small
    4 dropped. On average 4.0 buried, 0.0 on the surface, 0.0 eroded away. The dig misses 0.0.
    interval     cm  catalog  mean  95% range  as many
    Turf        0-2        0  0.00          0
    Plowsoil   2-10        0  0.00          0
    Subsoil   10-11        4  4.00          4     100%

    pots, large
    7 dropped. On average 7.0 buried, 0.0 on the surface, 0.0 eroded away. The dig misses 0.0.
    interval     cm  catalog  mean  95% range  as many
    Turf        0-2        0  0.00          0
    Plowsoil   2-10        7  7.00          7     100%
    Subsoil   10-11        0  0.00          0

    1 oddity, 0 flagged
    ordinary  pots, small: 4 in Subsoil, below its own layer
              Mixing alone put at least that many there in 2,000 of 2,000 trials (100%).
    """
  expect_report(site, with_header("Subsoil,pots,small,4\nPlowsoil,pots,large,7"), expected)
}

test "erosion takes trodden finds, or brings them to the surface" {
  site = """
    occupation 1200 to 1400 5 small pots
    occupation 1200 to 1400 3 large pots
    erosion 1400 to 1500 2 cm
    trampling small 2 to 2.1 cm
    trampling large 1 to 2 cm
    interval 0 to 0.1 cm Surface
    interval 0.1 to 10 cm Spit 1
    """
  expected = """
    pots, small
    5 dropped. On average 0.0 buried, 5.0 on the surface, 0.0 eroded away. The dig misses 0.0.
    interval      cm  catalog  mean  95% range  as many
    Surface    0-0.1        5  5.00          5     100%
    Spit 1    0.1-10        0  0.00          0

    pots, large
    3 dropped. On average 0.0 buried, 0.0 on the surface, 3.0 eroded away. The dig misses 0.0.
    interval      cm  catalog  mean  95% range  as many
    Surface    0-0.1        0  0.00          0
    Spit 1    0.1-10        0  0.00          0

    1 oddity, 0 flagged
    ordinary  pots, small: 5 in Surface, though its own layer was eroded away
              Mixing alone put at least that many there in 2,000 of 2,000 trials (100%).
    """
  expect_report(site, with_header("Surface,pots,small,5"), expected)
}

test "trampling of 0 to 0.1 cm leaves finds on the surface" {
  site = """
    occupation 1200 to 1400 5 small pots
    trampling small 0 to 0.1 cm
    interval 0 to 0.1 cm Surface
    interval 0.1 to 10 cm Spit 1
    """
  expected = """
    pots, small
    5 dropped. On average 0.0 buried, 5.0 on the surface, 0.0 eroded away. The dig misses 0.0.
    interval      cm  catalog  mean  95% range  as many
    Surface    0-0.1        5  5.00          5     100%
    Spit 1    0.1-10        0  0.00          0

    No find lies outside its own layer, and no entry is flagged.
    """
  expect_report(site, with_header("Surface,pots,small,5"), expected)
}

test "a few centimeters of trampling explain 18 of 100 sherds under their floor" {
  site = """
    occupation 1200 to 1400 {each("100", "some")} small pots
    deposit 1200 to 1400 10 cm
    interval 0 to 10 cm Floor
    interval 10 to 20 cm Sand
    """
  oddity = "pots, small: 18 in Sand, below its own layer"
  finds = with_header("Floor,pots,small,82\nSand,pots,small,18")
  expect run_drift(site, finds).stdout.contains("FLAGGED   {oddity}")

  report = run_drift("{site}\ntrampling small 0 to 4 cm", finds).stdout
  expect report.contains("ordinary  {oddity}")

  // The mean's standard error is 0.09.
  row = report.lines().first_where(line => line.starts_with("Sand")) else panic("it has a row")
  expect row.words().get(3)?.to_float() is some(mean) and (mean - 19.5).abs() < 0.3
}

// README.md quotes this report. One more random draw would change these figures.
test "the example keeps its report" {
  lines = run_drift(example_site, example_finds, "--trials 20").stdout.lines()
  expect lines.has("Spit 4    60-75      140  135.05    118-152      35%")
  expect lines.has("Dropped to match the catalog's 129: mean 158.6, 95% range 147-172.")
  expect lines.has("Plowsoil   0-20       28  28.75      27-30      85%")
}

// These figures were printed by an earlier version. One more random draw would change them.
test "a site with no plowing keeps its report" {
  site = example_site.replace("\nplowing", "\n# plowing")
  lines = run_drift(site, example_finds, "--trials 20").stdout.lines()
  expect lines.has("Spit 4    60-75      140  135.05    122-146      30%")
  expect lines.has("Dropped to match the catalog's 129: mean 158.6, 95% range 147-174.")
  expect lines.has("Plowsoil   0-20       28  28.65      26-30      85%")
}

test "a seed repeats its report" {
  first = run_drift(plowed_site, still_finds, "--seed 7").stdout
  expect run_drift(plowed_site, still_finds, "--seed 7").stdout == first
  expect run_drift(plowed_site, still_finds, "--seed 8").stdout.lines()[1..] != first.lines()[1..]
}

test "names can't send control characters to the terminal" {
  result = run_drift(
    "occupation 1 to 2 1 s\u{1b} p\u{1b}\ninterval 5 to 9 cm A\u{1b}",
    with_header("A\u{1b},p\u{1b},s\u{1b},1"),
  )
  expect result.exit_code == 0 and not result.stdout.contains("\u{1b}")
}

test "a mistake in a file is reported with its place" {
  with_files(still_site, still_finds, () => {
    expect run_command("site lost") == refusal("lost: no such file or folder")
  })

  finds = "{still_finds}\nPit,Roman pots,small,1"
  expect_refusal(still_site, finds, `finds:5: the site has no interval called "Pit"`)
  expect_refusal("\nplowing 1 to 2 9 in", finds, `site:2: expected "cm", but found "in"`)
  expect_refusal("", finds, "site: there's no occupation")
}

test "a plow that's deeper than the soil of its day is refused" {
  site = """
    occupation 100 to 200 10 small pots
    deposit 100 to 200 10 cm
    plowing 300 to 400 20 cm
    deposit 500 to 900 20 cm
    interval 0 to 30 cm A
    bedrock 30 cm
    """
  expect_refusal(
    site,
    with_header("A,pots,small,10"),
    "site: the plow is deeper than the soil over the bedrock in AD 300",
  )
}

test "a matched kind is refused if it has a count, or its shares don't fit 100%" {
  (occupations, message) = each(
    (
      "occupation 100 to 200 some small pots\noccupation 200 to 300 0 small pots",
      `it can't have a count beside "some" or shares, which must make 100%`,
    ),
    (
      "occupation 100 to 200 60% small pots\noccupation 200 to 300 39% small pots",
      "its shares make 99%, but must make 100%",
    ),
    (
      """
        occupation 100 to 150 60% small pots
        occupation 150 to 200 40% small pots
        occupation 200 to 300 some small pots
        """,
      `its shares make 100%, but must be under 100% beside "some"`,
    ),
  )
  expect_refusal(
    "{occupations}\ndeposit 100 to 300 10 cm\ninterval 0 to 10 cm A",
    with_header("A,pots,small,4"),
    "site: pots, small: {message}",
  )
}

test "a trampling line is refused for a repeated or unknown size, or no depths" {
  (added, message) = each(
    (
      "trampling small 0 to 4 cm\ntrampling all 0 to 2 cm",
      `site:4: there's already a trampling line for "small"`,
    ),
    ("trampling tiny 0 to 4 cm", `site:3: no occupation has objects of size "tiny"`),
    ("trampling small 4 to 4 cm", "site:3: the second depth must be deeper than the first"),
  )
  expect_refusal(
    "occupation 1200 to 1400 5 small pots\ninterval 0 to 10 cm Floor\n{added}",
    with_header("Floor,pots,small,5"),
    message,
  )
}

test "ditto marks that would swallow a row are refused" {
  expect_refusal(
    shallow_site,
    noted_finds("rim", `"`, `"`),
    "finds:3: a quote isn't closed on its line, and it looks like a ditto mark",
  )
}

test "quotes that would swallow a whole row are refused" {
  rows = each(
    "interval,kind,size,count,notes\nA,pots,small,100,\"\"\"\nB,pots,small,7,\"\"\"\n",
    "notes;interval;kind;size;count\n\"rim;B;pots;small;7\nabout 2\";A;pots;small;100\n",
  )
  expect_refusal(
    two_layer_site,
    rows,
    "finds:2: a quote isn't closed on its line, and it may hide a whole row",
  )
}

test "a note may span lines, be a quote or begin with a comma" {
  expected = """
    pots, small
    10 dropped. On average 10.0 buried, 0.0 on the surface, 0.0 eroded away. The dig misses 0.0.
    interval     cm  catalog   mean  95% range  as many
    A          0-10        9  10.00         10     100%
    B         10-20        1   0.00          0       0%  FLAGGED

    1 oddity, 1 flagged
    FLAGGED   pots, small: 1 in B, below its own layer
              Mixing alone put at least that many there in 0 of 2,000 trials (0%).

    Cautions
    - Flags can come by chance: judged like the catalog, 0 of 2,000 trials (0%) get one.
    """
  expect_report(shallow_site, noted_finds("\"rim,\nworn\"", `""""`, `", burnt"`), expected)
}

test "a slip in an occupation is refused, since no catalog row names what it makes" {
  (words, kind, size) = each(
    ("30 small pots #2nd phase", "pots #2nd phase", "small"),
    ("some small pots #2nd phase", "pots #2nd phase", "small"),
    ("30 small pots# guess", "pots# guess", "small"),
    ("1 000 small pots", "small pots", "000"),
    ("75 % small pots", "small pots", "%"),
  )
  expect_refusal(
    "{two_layer_site}\noccupation 1 to 100 {words}",
    with_header("A,pots,small,100\nB,pots,small,30"),
    "finds: no catalog row names \"{kind}\" of size \"{size}\". "
      + "Mend its occupation, or add a row with a count of 0",
  )
}

test "names with #, % or digits are fine if the catalog has them, and so are long notes" {
  site = """
    occupation 100 to 200 10 2 Fabric #3
    occupation 100 to 200 some small 50% grog
    deposit 200 to 300 5 cm
    interval 0 to 10 cm A
    """
  rows = """
    interval,kind,size,count,notes
    A,Fabric #3,2,6,"rim, base, lid,
    worn"
    A,Fabric #3,2,4,"rim, base, body, handle, spout, lid"
    A,50% grog,small,0,
    """
  expected = """
    Fabric #3, 2
    10 dropped. On average 10.0 buried, 0.0 on the surface, 0.0 eroded away. The dig misses 0.0.
    interval    cm  catalog   mean  95% range  as many
    A         0-10       10  10.00         10     100%

    50% grog, small
    Dropped to match the catalog's 0: mean 0.0, 95% range 0.
    On average 0.0 buried, 0.0 on the surface, 0.0 eroded away. The dig misses 0.0.
    interval    cm  catalog  mean  95% range  as many
    A         0-10        0  0.00          0

    No find lies outside its own layer, and no entry is flagged.
    """
  expect_report(site, rows, expected)
}

test "a wrong option is refused" {
  options = each(
    "--trials 0",
    "--trials 10000001",
    "--threshold 0.05",
    "--threshold 0%",
    "--seed x",
    "extra",
  )
  result = run_drift(still_site, still_finds, options)
  expect result.exit_code == 2 and result.stdout == ""
}

test "a reader that goes away ends the tool with 141" {
  with_files(still_site, still_finds, () => {
    process = start_command("site finds")
    process.close_output()
    expect process.wait_for_exit(1m) == 141
  })
}
