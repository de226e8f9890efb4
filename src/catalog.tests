import ./samples { site_of }

fn counts(text: Str) -> List<List<Int>> {
  site = site_of("occupation 1 to 2 9 small Roman pots\noccupation 1 to 2 9 large Roman pots")
  parse(text, site).counts
}

const header = "interval,kind,size,count\n"

expect counts(header) == [[0, 0, 0, 0], [0, 0, 0, 0]]
expect counts("{header}B,Roman pots,small,3\nD,Roman pots,large,1") == [[0, 3, 0, 0], [0, 0, 0, 1]]

test "bags from the same interval are added up, however they're typed" {
  expect counts("{header}B,Roman pots,small,3\n b , roman  POTS ,Small, 4 ")[0] == [0, 7, 0, 0]
}

test "every kind of space is read the same way" {
  space = each(" ", "\t", "\u{a0}", "\u{2009}", "\u{202f}", "\u{3000}")
  text = "interval , kind,size,count \n B ,Roman pots, small , 3 \n , , , \n"
  expect counts(text.replace(" ", space))[0] == [0, 3, 0, 0]
}

test "a spreadsheet's export may have other columns, semicolons and empty rows" {
  text = "\u{feff}Bag;Count;Size;Kind;Interval\r\n\"7; wet\";2;small;Roman pots;A\r\n;;;;\r\n"
  expect counts(text)[0] == [2, 0, 0, 0]
}

test "other columns may share a name" {
  expect counts("notes,interval,kind,size,count,Notes\nwet,A,Roman pots,small,2,rim")[0]
    == [2, 0, 0, 0]
}

test "the commas in another column aren't taken for the separator" {
  text = """
    interval;kind;size;count;parts (rim, base, body, handle, spout, lid)
    A;Roman pots;small;2;rim, base
    """
  expect counts(text)[0] == [2, 0, 0, 0]
}

table Remark | words: Str {
  blank      | ""
  plain      | "notes"
  capital    | "Notes"
  near_miss  | "count (est.)"
  commas     | "rim, base, body, handle, spout, lid"
  semicolons | "rim; base; body; handle; spout; lid"
  tabs       | "rim\tbase\tbody\thandle\tspout\tlid"
  bars       | "rim|base|body|handle|spout|lid"
  quoted     | "a 6\" rim,\nin two bags"
}

data OtherColumn { at: u8, heading: Remark, first: Remark, second: Remark }

test "no other column changes what's read, whatever it holds" (others: List<OtherColumn>) {
  var columns: List<List<Text>> = [
    ["interval", "B", "D"],
    ["kind", "Roman pots", "Roman pots"],
    ["size", "small", "large"],
    ["count", "3", "1"],
  ]
  for other in others {
    cells: List<Text> = [other.heading.words, other.first.words, other.second.words]
    columns.insert(Int(other.at) % (columns.size + 1), cells)
  }

  var file = csv.Writer.for_programs(each(',', ';', '\t', '|'))
  for row in 0..3 { file.write_row(columns.map(column => column[row])) }
  expect counts(file.take_text()) == [[0, 3, 0, 0], [0, 0, 0, 1]]
}

// A note as it's typed by hand, quotes and all.
table Note        | typed: Str       | is_ditto: Bool {
  blank           | ""               | false
  plain           | "rim"            | false
  empty_quotes    | `""`             | false
  quoted_quote    | `""""`           | false
  comma_first     | `", burnt"`      | false
  two_lines       | "\"rim,\nworn\"" | false
  quote_ends_line | "\"\"\"\nworn\"" | false
  ditto           | `"`              | true
  spaced_ditto    | "\" \u{a0}"      | true
}

data NotedRow { note: Note, is_note_first: Bool }

test "whatever notes are typed, each row is counted or the first ditto mark is refused" (
  rows: List<NotedRow>,
) {
  var text = "bag,interval,kind,size,count,notes\n", ditto_lines = List<Int>()
  for row in rows {
    if row.note.is_ditto { ditto_lines.push(1 + text.count("\n")) }
    (first, last) = if row.is_note_first { (row.note.typed, "") } else { ("", row.note.typed) }
    text += "{first},A,Roman pots,small,1,{last}\n"
  }

  file = text.replace(",", each(",", ";", "\t", "|")).replace("\n", each("\n", "\r\n"))
  found = counts(file) catch problem {
    expect problem.line == ditto_lines.first() and problem.message.contains("ditto mark")
    return
  }

  expect found[0] == [rows.size, 0, 0, 0] and ditto_lines.is_empty()
}

test "up to two ditto marks lose no row, whichever cells they're in" {
  var cells = "bag,interval,kind,size,count,notes".split(',').list()
  for _ in 0..3 { cells.extend(["7", "A", "Roman pots", "small", "1", "rim"]) }
  for _ in 0..each(0, 1, 2) { cells[each(0..24)] = `"` }
  [headings, a, b, c] = cells.chunks(6).map(row => row.join(",")) else panic("there are four rows")
  found = counts("{headings}\n{a}{each("\n", "\r")}{b}\n{c}") catch _ { return }
  expect found[0] == [3, 0, 0, 0]
}

// A note that's typed with no thought for what its quotes mean in CSV.
table Stray    | typed: Str {
  plain        | "rim"
  one_mark     | `"`
  two_marks    | `""`
  three_marks  | `"""`
  five_marks   | `"""""`
  opening      | `"rim`
  inches       | `about 2"`
  inch_and_all | `2""`
}

test "whatever quotes its notes hold, a catalog is refused or has every row counted" (
  notes: [Stray; 4],
  column: u8,
) {
  var rows = List<Text>()
  for at, note in notes {
    row = if at == 0 { "interval,kind,size,count" } else { "A,Roman pots,small,1" }
    var cells = row.split(',').list()
    cells.insert(Int(column) % 5, note.typed)
    rows.push(cells.join(","))
  }

  text = rows.join("\n").replace(",", each(",", ";", "\t", "|"))
  (first, some(rest)) = text.cut('\n') else panic("there are four rows")
  found = counts("{first}\n{rest.replace("\n", each("\n", "\r\n", "\r"))}") catch _ { return }
  expect found[0] == [3, 0, 0, 0]
}

test "no row is lost to quotes in three columns of notes, wherever those are" {
  column = each(0..5)
  site = site_of("occupation 1 to 2 9 small pots")
  notes = [`rim`, `"""`, `"rim`, `about 2"`]
  var lines = List<Text>()
  for choice in 0..64 {
    var cells = ["A", "pots", "small", "1"].map(cell => "{cell}")
    for digit in [1, 4, 16] { cells.insert(column, notes[choice / digit % 4]) }
    lines.push(cells.join(","))
  }

  var headings = ["interval", "kind", "size", "count"].map(cell => "{cell}")
  for _ in 0..3 { headings.insert(column, "notes") }
  for first in lines {
    for second in lines {
      found = parse("{headings.join(",")}\n{first}\n{second}", site) catch _ { continue }
      expect found.counts[0] == [2, 0, 0, 0]
    }
  }
}

const noted_header = "interval,kind,size,count,notes\n"
const hidden_row = "a quote isn't closed on its line, and it may hide a whole row"

test "a cell is refused just if it spans lines and holds a whole row's separators" {
  (separator, other) = each((",", ";"), (";", ","), ("\t", ","), ("|", ","))
  (ending, held) = (each("", "\n", "\r\n", "\r"), each(3, 4, 5))
  note = "\"rim{",lid".repeat(held)}{ending}worn\"".replace(",", separator).replace("lid", other)
  row = "A,Roman pots,small,1,".replace(",", separator)
  text = "{noted_header.replace(",", separator)}{row}\"two\nlines\"\n\n{row}{note}\n{row}{note}"
  if ending != "" and held >= 4 {
    expect counts(text) fails Problem { line: 5, message: hidden_row }
  } else {
    expect counts(text)[0] == [3, 0, 0, 0]
  }
}

test "ditto marks in three columns don't hide a row" {
  marks = `""",""","""`
  text = "interval,kind,size,count,fabric,form,notes\n"
    + "A,Roman pots,small,100,{marks}\nB,Roman pots,small,7,{marks}\n"
  expect counts(text) fails Problem { line: 2, message: hidden_row }
}

test "real notes may hold a whole row's separators between them" {
  first =
    each("rim, base, lid,\nworn", "joins in A, B, C,\nD", "with tiles, Roman pots, bone,\nash")
  second = each("red, gray, buff,\nblack", "rim, base, body, handle, spout, lid")
  text = "interval,kind,size,count,notes,more\nA,Roman pots,small,2,\"{first}\",\"{second}\""
  expect counts(text)[0] == [2, 0, 0, 0]
}

test "a heading can hide a row too" {
  text = "\ninterval,kind,size,count,\"notes\nA,Roman pots,small,1,about 2\""
  expect counts(text) fails Problem { line: 2, message: hidden_row }
}

test "any other mistake is reported before a row that may be hidden" {
  rows = "A,Roman pots,small,1,\"rim\nB,Roman pots,small,1,about 2\"\nE,Roman pots,small,1,"
  expect counts("{noted_header}{rows}") fails Problem {
    line: 4,
    message: `the site has no interval called "E"`,
  }
}

expect counts("") fails Problem { line: none, message: `there's no column called "interval"` }

expect counts("interval,kind,size,qty\n") fails Problem {
  message: `there's no column called "count"`,
  ..,
}

expect counts(`"bag";"notes"`) fails Problem { message: `there's no column called "interval"`, .. }

expect counts("interval,kind,size,count,Count\n") fails Problem {
  message: `there's more than one column called "count"`,
  ..,
}

expect counts(`"interval";"kind";"size";"count"`) == counts(header)

// Returns what's said of a catalog's third line.
fn complaint(row: Str) -> Text {
  _ = counts("{header}A,Roman pots,small,1\n{row}\nA,Roman pots,small,1\n") catch problem {
    expect problem.line == 3
    return problem.message
  }

  "accepted"
}

expect complaint("E,Roman pots,small,1") == `the site has no interval called "E"`
expect complaint("A,Roman pots,tiny,1") == `no occupation drops "Roman pots" of size "tiny"`
expect complaint("A,Roman pots,small,-1") == `the count "-1" isn't from 0 to a billion`
expect complaint("A,Roman pots,small,") == `the count "" isn't from 0 to a billion`
expect complaint("A,Roman pots,small") == "a row has a different number of cells than the header"

expect complaint("A,Roman pots,small,1,200")
  == "a row has a different number of cells than the header"

test "a stray quote that's no ditto mark isn't called one" {
  expect complaint(`"A,Roman pots,small,1`) == "a quote isn't closed"
  expect not complaint(`A,Roman pots 6",small,1`).contains("ditto")
}

test "a ditto mark after a cell of two lines is reported where its row starts" {
  text = "interval,kind,size,count,notes,bag\n\nA,Roman pots,small,1,\"rim,\nworn\",\"\n"
  expect counts(text) fails Problem { line: 3, .. }
}

test "however its amount and comment are typed, an occupation keeps its kind or is refused" (
  number: u16,
  remark: Text,
) {
  amount = each("{number}", "{number} {number.zero_pad(3)}", "{number} %", "{number}\u{202f}000")
  comment = "{each(" #", "#", " #{number}")}{unicode.words(remark).join(" ")}"
  site = site_of("""
    occupation 1 to 2 9 small pots
    occupation 2 to 3 {amount} small pots{each("", comment)}
    """)
  _ = parse("{header}A,pots,small,9", site) catch problem {
    expect problem.message.contains("no catalog row")
    return
  }

  expect site.groups.size == 1
}

test "a kind or size with # or %, or a size of digits, needs a row of its own, even of 0" {
  (size, kind) = each(("2", "pots"), ("#2", "pots"), ("5%", "pots"), ("big", each("a#", "5% grog")))
  site = site_of("occupation 1 to 2 9 {size} {kind}\noccupation 1 to 2 9 {size} lids")
  others = "{header}A,lids,{size},1\n"
  expect parse("{others}B,{kind.upper_ascii()},{size},0", site).counts[0] == [0, 0, 0, 0]
  expect parse(others, site) fails Problem { line: none, .. }

  // Any other mistake comes first.
  expect parse("{others}E,lids,{size},1", site) fails Problem { line: 3, .. }
}

test "other kinds and sizes need no row" {
  site = site_of("occupation 1 to 2 9 {each("2cm pots", "2.5 pots", "small 37", "small Ware 2")}")
  expect parse(header, site).counts == [[0, 0, 0, 0]]
}

test "a damaged catalog is read or refused, without a panic" (position: u16, new_byte: u8?) {
  var damaged = copy "{header}A,\"Roman pots\",small,12\n".bytes
  at = Int(position) % damaged.size
  if new_byte is some(byte) { damaged[at] = byte } else { damaged.truncate(at) }
  _ = counts(damaged.utf8_lossy()) catch _ {}
}
