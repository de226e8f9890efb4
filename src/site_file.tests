import unicode
import ./site { Band, Span }

const sample = """
  # A comment
  interval 10 to 20 cm  Spit 2
  burrowing 1 to 901  Small  0 to 30 cm  2 per century  up 3 cm  down 5 cm
  burrowing 1 to 901  all  5 to 80 cm  0.5 per century  up 0 cm  down 40 cm

  deposit 100 BC to 101  30 cm
  occupation 1 to 101  40 small Roman pottery  # Guessed from the sieved sample.
  occupation 201 to 301  5 SMALL roman  POTTERY
  occupation 1 to 101  7 large Roman pottery
  plowing 501 to 601  15 cm
  erosion 801 to 901  2.5 cm  leaving large
  interval 0 to 10 cm  Spit 1
  """

test "every kind of line is read" {
  site = parse(sample)
  expect site.deposits == [Deposit { years: Span { start: -99, end: 101 }, thickness: 300 }]
  expect site.plowings == [Plowing { years: Span { start: 501, end: 601 }, reach: 150 }]
  expect site.erosions == [
    Erosion {
      years: Span { start: 801, end: 901 },
      thickness: 25,
      sizes_left: [SizeName("large")],
    },
  ]
  expect site.burrowings[0] == Burrowing {
    years: Span { start: 1, end: 901 },
    size: SizeName("small"),
    burrower: Burrower { band: Band { top: 0, bottom: 300 }, rate: 2.0, up: 30, down: 50 },
  }

  expect site.burrowings[1].size is none
}

test "occupations with the same kind and size make one group" {
  groups = parse(sample).groups
  expect groups.map(group => "{group.kind}, {group.size.key}")
    == ["Roman pottery, small", "Roman pottery, large"]
  expect groups[0].occupations.map(occupation => occupation.amount) == [:count(40), :count(5)]
}

test "intervals are put in order of depth" {
  expect parse(sample).intervals.map(interval => interval.name) == ["Spit 1", "Spit 2"]
}

test "a file from Windows is read the same way" {
  expect parse("\u{feff}" + sample.replace("\n", "\r\n")) == parse(sample)
}

table Ending | characters: Str {
  lf         | "\n"
  cr_lf      | "\r\n"
  cr         | "\r"
}

// Gives the first lines of a text these endings.
fn with_endings(text: Str, endings: [Ending]) -> Text {
  var file = ""
  for at, line in text.lines() {
    file += line
    ending = endings.get(at) else Ending.lf

    // An LF straight after a lone CR would be one ending with it, and not a second.
    file += if ending == :lf and file.ends_with("\r") { "\r\n" } else { ending.characters }
  }

  file
}

test "any mix of line endings gives the same site and line numbers" (endings: [Ending; 13]) {
  expect parse(with_endings(sample, endings)) == parse(sample)
  expect parse(with_endings("{sample}\nflood", endings)) fails Problem { line: 13, .. }
}

test "every kind of space is read the same way" {
  space = each("\t", "\u{a0}", "\u{2009}", "\u{202f}", "\u{3000}")
  expect parse(sample.replace(" ", space)) == parse(sample)
}

test "no comment changes the site, whatever it says and wherever it is" (at: u8, remark: Text) {
  words = unicode.words(remark).join(" ")
  var lines = sample.lines().map(line => "{line}")
  edit line = lines[Int(at) % lines.size]
  line = "#{words}\n{line} #{each(" ", "g", "?", "#", "/", ":", "-1", "é", "²", "٣")}{words}"
  expect parse(lines.join("\n")) == parse(sample)
}

test "a # is part of a name before a digit, or inside a word" {
  name = each("Spit #{each(0..10)}", "#3b", "Spit#a")
  expect parse("{sample}\ninterval 20 to 30 cm {name} #").intervals[2].name == name
}

// Returns what's said of a site file, and expects any refusal to point to this line.
fn complaint_at(line: Int?, text: Str) -> Text {
  _ = parse(text) catch problem {
    expect problem.line == line
    return problem.message
  }

  "accepted"
}

fn complaint(added: Str) -> Text { complaint_at(13, "{sample}\n{added}") }

expect complaint("flood 1 to 2 3 cm").starts_with("expected deposit, erosion,")
expect complaint("deposit 1 to 2 3 cm silt") == `expected the end of the line, but found "silt"`
expect complaint("interval 19.9 to 30 cm Spit 3") == `this interval overlaps "Spit 2"`
expect complaint("interval 12 to 13 cm Lens") == `this interval overlaps "Spit 2"`
expect complaint("interval 20 to 30 cm spit 2") == `there's already an interval called "spit 2"`
expect complaint("interval 50 to 60 cm Sondage") == "accepted"
expect complaint("occupation 1 to 2 3 all coins") == `a size can't be called "all"`
expect complaint("occupation 1 to 2 3 coins").starts_with("expected a kind of object")

expect complaint("erosion 1 to 2 3 cm leaving large lrage")
  == `no occupation has objects of size "lrage"`

expect complaint("burrowing 1 to 2 smal 0 to 9 cm 1 per century up 1 cm down 1 cm")
  == `no occupation has objects of size "smal"`

expect parse("") fails Problem { line: none, message: "there's no occupation" }
expect parse("occupation 1 to 2 3 small coins") fails Problem { message: "there's no interval", .. }

// Returns what's said of a site whose small pots have an occupation for each of these amounts.
fn complaint_of_amounts(amounts: Str) -> Text {
  occupations = amounts.words().map(amount => "occupation 1 to 2 {amount} small pots").join("\n")
  complaint_at(none, "{sample}\noccupation 1 to 2 5 large pots\n{occupations}")
}

test "shares make just 100% with no `some`, or less with one" {
  for amounts in ["some some", "100%", "60% 39% 1%", "some 99%", "1% some 1% some"] {
    expect complaint_of_amounts(amounts) == "accepted"
  }

  expect complaint_of_amounts("60% 39%") == "pots, small: its shares make 99%, but must make 100%"
  expect complaint_of_amounts("60% 41%") == "pots, small: its shares make 101%, but must make 100%"
  for last in [40, 41] {
    expect complaint_of_amounts("60% {last}% some")
      == "pots, small: its shares make {60 + last}%, but must be under 100% beside \"some\""
  }
}

test "a matched kind and size can't have a count, even 0" {
  expect complaint_of_amounts(each("some 0", "7 some", "100% 0", "40 60%"))
    == `pots, small: it can't have a count beside "some" or shares, which must make 100%`
}

test "a trampling line has a size or `all`, and a range of depths" {
  expect parse("Trampling SMALL 0 to 4 cm\n{sample}\ntrampling large 0.5 to 2 cm").tramplings == [
    Trampling { size: SizeName("small"), band: Band { top: 0, bottom: 40 } },
    Trampling { size: SizeName("large"), band: Band { top: 5, bottom: 20 } },
  ]

  expect parse("{sample}\ntrampling All 0 to 0.1 cm").tramplings
    == [Trampling { size: none, band: Band { top: 0, bottom: 1 } }]
}

expect complaint("trampling tiny 0 to 4 cm") == `no occupation has objects of size "tiny"`
expect complaint("trampling small 4 to 4 cm") == "the second depth must be deeper than the first"
expect complaint("trampling small 4 to 2 cm") == "the second depth must be deeper than the first"
expect complaint("trampling 1 to 101 small 0 to 4 cm").starts_with("expected a length")

// Returns what's said of a trampling line for the second size, some way below one for the first.
fn complaint_of_trampling(first: Str, second: Str) -> Text {
  complaint_at(14, "trampling {first} 0 to 4 cm\n{sample}\ntrampling {second} 5 to 6 cm")
}

test "two trampling lines can't cover the same size, even by way of `all`" {
  (first, second) = each(("small", "Small"), ("small", "all"), ("all", "large"), ("all", "all"))
  expect complaint_of_trampling(first, second) == "there's already a trampling line for \"{first}\""
}

test "a refusal spells a size with its accents" {
  expect complaint("trampling Μεγάλο 0 to 4 cm") == `no occupation has objects of size "μεγάλο"`
  expect complaint_of_trampling("Μεγάλο", each("ΜΕΓΑΛΟ", "all"))
    == `there's already a trampling line for "μεγάλο"`
}

test "a refusal spells a size as the first event to name it does, whatever the occupation says" {
  text = """
    occupation 100 to 200 5 ΜΕΓΑΛΟ pots
    erosion 200 to 300 1 cm leaving Μεγάλο
    trampling ΜΕΓΑΛΟ 0 to 4 cm
    trampling all 0 to 2 cm
    interval 0 to 10 cm A
    """
  expect parse(text) fails Problem {
    line: 4,
    message: `there's already a trampling line for "μεγάλο"`,
  }
}

test "two intervals can't have one name, however it's spelled" {
  expect complaint("interval 20 to 30 cm SPİT 2") == `there's already an interval called "SPİT 2"`
}

test "a zero-width space isn't taken for a size" {
  expect parse(sample.replace("5 SMALL", "5 \u{200b} SMALL")) == parse(sample)
}

expect parse(sample).bedrock is none
expect parse("Bedrock 27.5 cm\n{sample}").bedrock == 275
expect complaint("bedrock 30") == `expected "cm", but the line ends`

expect parse("bedrock 30 cm\n{sample}\nbedrock 30 cm") fails Problem {
  line: 14,
  message: "there's already a bedrock line",
}

// Returns what's said of lines that are added to 30 cm of soil on rock.
fn complaint_on_rock(added: Str) -> Text {
  complaint_at(none, "bedrock 30 cm\noccupation 1 to 2 1 small pots\ninterval 0 to 9 cm A\n{added}")
}

test "an interval may reach the rock, but not go below it" {
  expect complaint_on_rock("interval 9 to 30 cm B") == "accepted"
  expect complaint_on_rock("interval {each(9, 30)} to 30.1 cm B")
    == `the interval "B" goes below the bedrock`
}

test "the ground may reach the rock, but never be below it" {
  expect complaint_on_rock("deposit 100 BC to 9 30 cm") == "accepted"
  expect complaint_on_rock("deposit 100 BC to 9 30.1 cm")
    == "the ground is below the bedrock in 100 BC"
  expect complaint_on_rock("erosion 2 to 5 50 cm\ndeposit 5 to 9 30 cm") == "accepted"
  expect complaint_on_rock("erosion 2 to 5 50 cm\ndeposit 5 to 9 30.1 cm")
    == "the ground is below the bedrock in AD 5"
}

test "the plow may reach the rock, but not cut it on its first pass or its last" {
  rising = "deposit 2 to 9 10 cm\nplowing 2 to 5"
  expect complaint_on_rock("{rising} 20 cm") == "accepted"
  expect complaint_on_rock("{rising} 20.1 cm")
    == "the plow is deeper than the soil over the bedrock in AD 2"

  falling = "erosion 2 to 8 10 cm\nplowing 2 to 5"
  expect complaint_on_rock("{falling} 35 cm") == "accepted"
  expect complaint_on_rock("{falling} 35.1 cm")
    == "the plow is deeper than the soil over the bedrock in AD 5"
}

test "a damaged file is read or refused, without a panic" (position: u16, new_byte: u8?) {
  var damaged = copy sample.bytes
  at = Int(position) % damaged.size
  if new_byte is some(byte) { damaged[at] = byte } else { damaged.truncate(at) }
  _ = parse(damaged.utf8_lossy()) catch _ {}
}
