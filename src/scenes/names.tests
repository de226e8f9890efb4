// How names are spelled, and the comments and slips that could get into one.
import unicode
import server/scenarios { CommandResult }
import ./command { expect_refusal, expect_report, run_drift, with_header }
import ./sites { two_layer_site }

with scenarios

// Ways to type one part of a name.
const spellings: List<List<Text>> = [
  ["i", "ı", "I", "İ", "I\u{307}"],
  ["έ", "ε", "Ε", "Έ", "ε\u{301}", "ἔ"],
  ["ϊ", "ι", "Ι", "Ϊ", "ΐ", "ῖ"],
  ["σ", "ς", "Σ"],
  ["é", "É", "e\u{301}", "e\u{ad}\u{301}"],
  ["'", "’"],
  ["x", "x\u{ad}", "\u{200b}X", "\u{2060}x\u{feff}"],
]

fn spell(parts: [u8], ways: [u8]) -> Text {
  var name = ""
  for at, part in parts {
    choices = spellings[Int(part) % spellings.size]
    name += choices[Int(ways[at]) % choices.size]
  }

  name
}

// Has one name as a kind, a size and an interval, in every place that can hold one.
fn run_with_names(names: [Text]) -> CommandResult {
  site = """
    burrowing 1 to 200 {names[0]} 0 to 9 cm 5 per century up 0 cm down 4 cm
    occupation 100 to 200 9 {names[1]} {names[2]}
    occupation 1 to 100 5 {names[3]} {names[4]}
    deposit 100 to 200 2 cm
    erosion 200 to 300 9 cm leaving {names[5]}
    trampling {names[6]} 0 to 4 cm
    interval 0 to 1 cm {names[7]}
    """
  run_drift(site, with_header("{names[8]},{names[9]},{names[10]},7"), "--trials 5")
}

test "a no-break space in a kind's name doesn't make it another kind" {
  site = """
    occupation 1 to 51 8 small Roman pots
    occupation 51 to 101 20 small Roman\u{a0}pots
    interval 0 to 10 cm A
    """
  expected = """
    Roman pots, small
    28 dropped. On average 0.0 buried, 28.0 on the surface, 0.0 eroded away. The dig misses 0.0.
    interval    cm  catalog   mean  95% range  as many
    A         0-10       28  28.00         28     100%

    No find lies outside its own layer, and no entry is flagged.
    """
  expect_report(site, with_header("A,Roman pots,small,28"), expected)
}

test "Turkish and Greek capitals, and pasted characters, don't make another kind" {
  site = """
    occupation 100 to 200 10 iri seramik
    occupation 1 to 100 3 İRİ SERAMİK
    occupation 100 to 200 10 iri αμφορέας
    occupation 1 to 100 3 iri ΑΜΦΟΡΕΑΣ
    occupation 100 to 200 10 iri potter's waste
    occupation 1 to 100 3 iri pot\u{ad}ter’s waste\u{200b}
    deposit 100 to 200 10 cm
    deposit 200 to 300 5 cm
    interval 0 to 15 cm Fill
    interval 15 to 25 cm Base
    """
  rows = """
    FİLL,seramık,iri,10
    Base,seramik,iri,3
    Fill,αμφορέας,iri,10
    Base,ΑΜΦΟΡΕΑΣ,iri,3
    Fill,potter's waste,iri,10
    Base,potter’s waste,iri,3
    """
  figures = """
    13 dropped. On average 13.0 buried, 0.0 on the surface, 0.0 eroded away. The dig misses 0.0.
    interval     cm  catalog   mean  95% range  as many
    Fill       0-15       10  10.00         10     100%
    Base      15-25        3   3.00          3     100%
    """
  tables = ["seramik", "αμφορέας", "potter's waste"].map(kind => "{kind}, iri\n{figures}\n\n")
  expect_report(
    site,
    with_header(rows),
    "{tables.join("")}No find lies outside its own layer, and no entry is flagged.",
  )
}

test "however a name is spelled in each place, the report goes by the line that brings it in" (
  parts: [u8; 3],
  ways: [[u8; 3]; 11],
) {
  names = ways.map(way => spell(parts, way))
  result = run_with_names(names)
  expect result.exit_code == 0
  expect result.stdout.contains("\n{names[2]}, {unicode.name_key(names[1])}\n14 dropped.")
  expect result == run_with_names([1, 1, 2, 1, 2, 1, 1, 7, 7, 2, 1].map(at => names[at]))
}

test "a comment with no space after its # doesn't make another kind" {
  site = """
    #1 trench
    occupation 100 to 150 4 small pots
    occupation 150 to 200 6 small pots #guess
    deposit 200 to 300 5 cm
    interval 0 to 10 cm Spit #3 #?check
    """
  expected = """
    pots, small
    10 dropped. On average 10.0 buried, 0.0 on the surface, 0.0 eroded away. The dig misses 0.0.
    interval    cm  catalog   mean  95% range  as many
    Spit #3   0-10       10  10.00         10     100%

    No find lies outside its own layer, and no entry is flagged.
    """
  expect_report(site, with_header("Spit #3,pots,small,10"), expected)
}

test "a comment that ends in a lone CR doesn't hide the next line's event" {
  site = "occupation 100 to 200 10 small pots\ndeposit 200 to 300 5 cm\r\n"
    + "# Hillwash\rdeposit 300 to 900 10 cm\n"
    + "interval 0 to 10 cm A\rinterval 10 to 20 cm B\n"
  expected = """
    pots, small
    10 dropped. On average 10.0 buried, 0.0 on the surface, 0.0 eroded away. The dig misses 0.0.
    interval     cm  catalog   mean  95% range  as many
    A          0-10        0   0.00          0
    B         10-20       10  10.00         10     100%

    No find lies outside its own layer, and no entry is flagged.
    """
  expect_report(site, with_header("B,pots,small,10"), expected)
}

test "a slip in an occupation is refused, since no catalog row names what it makes" {
  (words, kind, size) = each(
    ("30 small pots #2nd phase", "pots #2nd phase", "small"),
    ("some small pots #2nd phase", "pots #2nd phase", "small"),
    ("30 small pots# guess", "pots# guess", "small"),
    ("1 000 small pots", "small pots", "000"),
    ("75 % small pots", "small pots", "%"),
  )
  expect_refusal(
    "{two_layer_site}\noccupation 1 to 100 {words}",
    with_header("A,pots,small,100\nB,pots,small,30"),
    "finds: no catalog row names \"{kind}\" of size \"{size}\". "
      + "Mend its occupation, or add a row with a count of 0",
  )
}

test "names with #, % or digits are fine if the catalog has them, and so are long notes" {
  site = """
    occupation 100 to 200 10 2 Fabric #3
    occupation 100 to 200 some small 50% grog
    deposit 200 to 300 5 cm
    interval 0 to 10 cm A
    """
  rows = """
    interval,kind,size,count,notes
    A,Fabric #3,2,6,"rim, base, lid,
    worn"
    A,Fabric #3,2,4,"rim, base, body, handle, spout, lid"
    A,50% grog,small,0,
    """
  expected = """
    Fabric #3, 2
    10 dropped. On average 10.0 buried, 0.0 on the surface, 0.0 eroded away. The dig misses 0.0.
    interval    cm  catalog   mean  95% range  as many
    A         0-10       10  10.00         10     100%

    50% grog, small
    Dropped to match the catalog's 0: mean 0.0, 95% range 0.
    On average 0.0 buried, 0.0 on the surface, 0.0 eroded away. The dig misses 0.0.
    interval    cm  catalog  mean  95% range  as many
    A         0-10        0  0.00          0

    No find lies outside its own layer, and no entry is flagged.
    """
  expect_report(site, rows, expected)
}

test "names can't send control characters to the terminal" {
  result = run_drift(
    "occupation 1 to 2 1 s\u{1b} p\u{1b}\ninterval 5 to 9 cm A\u{1b}",
    with_header("A\u{1b},p\u{1b},s\u{1b},1"),
  )
  expect result.exit_code == 0 and not result.stdout.contains("\u{1b}")
}
