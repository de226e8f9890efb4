// Reads the catalog, a CSV file that says how many finds of each kind and size an interval held.
import csv
import unicode
import ./names
import ./site { Count, Group, Site }
import ./site_file { Problem }

// A count for each of the site's groups, and within that for each interval.
pub data Catalog { counts: List<List<Int>> }

// Returns each group's finds, over all the intervals.
pub fn Catalog.totals(self) -> List<Size> { @counts.map(counts => Size(counts.sum())) }

type Column = interval | kind | size | count

const separators: List<csv.Separator> = [',', ';', '\t', '|']
const line_endings = ascii_set("\r\n")

pub fn parse(text: Str, site: Site) -> Catalog {
  read_rows(text, site) catch csv.ParseError(error) {
    fail Problem { line: error.line, message: "{error.kind.message()}" }
  }
}

fn read_rows(text: Str, site: Site) -> Catalog {
  separator = find_separator(text)
  if find_ditto_mark(text, separator) is some(line) {
    fail Problem {
      line,
      message: "a quote isn't closed on its line, and it looks like a ditto mark",
    }
  }

  var reader = csv.reader(text, separator)
  headings = read_headings(edit reader)
  places = Column.all.map(column => find_column(column, headings))

  // This is reported only if every row can be read, since it may be a real note.
  known = KnownNames(site)
  var suspect_line: Int? = if may_hide_row(reader.row, separator, known) {
    reader.line
  } else {
    none
  }

  // Finding a name is slow, and a long catalog repeats each one many times.
  var intervals = Map<Text, Int?>(), groups = Map<(Text, Text), Int?>()
  var counts = List.filled(site.groups.size, List.filled(site.intervals.size, 0))
  var has_row = List.filled(site.groups.size, false)
  while reader.next() {
    line = reader.line
    if reader.row.size != headings.size { fail csv.ParseError { line, kind: :wrong_cell_count } }
    if suspect_line is none and may_hide_row(reader.row, separator, known) { suspect_line = line }
    if reader.row.all(cell => unicode.trim(cell).is_empty()) { continue }
    [name, kind, size, digits] =
      places.map(at => unicode.trim(reader.row[at])) else panic("there are four columns")

    // A name that the site lacks is refused. No trial could produce it, so a slip of the pen would
    // otherwise be flagged as a discovery.
    interval = intervals.get_or_insert_by(name, () => site.find_interval(name))
      else fail Problem { line, message: "the site has no interval called \"{name}\"" }
    group = groups.get_or_insert_by((kind, size), () => site.find_group(kind, size))
      else fail Problem { line, message: "no occupation drops \"{kind}\" of size \"{size}\"" }
    count = parse_count(digits)
      else fail Problem { line, message: "the count \"{digits}\" isn't from 0 to a billion" }
    counts[group][interval] += count
    has_row[group] = true
  }

  if suspect_line is some(line) {
    fail Problem { line, message: "a quote isn't closed on its line, and it may hide a whole row" }
  }

  for at, group in site.groups {
    if has_row[at] or not may_be_slip(group) { continue }
    fail Problem {
      line: none,
      message: "no catalog row names \"{group.kind}\" of size \"{group.size.spelling}\". "
        + "Mend its occupation, or add a row with a count of 0",
    }
  }

  Catalog { counts }
}

// Whether the names may have taken in a comment, as in "pots #2nd phase", or the end of an amount
// such as "1 000" or "75 %".
fn may_be_slip(group: Group) -> Bool {
  [group.kind, group.size.key].any(name => name.has('#') or name.has('%'))
    or group.size.key.bytes.all(byte => byte.is_digit())
}

// The keys of a site's names.
data KnownNames { intervals: Set<Text>, kinds: Set<Text> }

fn KnownNames.new(site: Site) -> KnownNames {
  KnownNames {
    intervals: Set.of(site.intervals.map(interval => names.key(interval.name))),
    kinds: Set.of(site.groups.map(group => names.key(group.kind))),
  }
}

// Quotes that join two rows have to take in as many separators as there are between a row's cells.
fn may_hide_row(row: [Text], separator: csv.Separator, known: KnownNames) -> Bool {
  whole_row = row.size - 1
  if not row.any(cell => spans_lines(cell)) { return false }
  if row.sum(cell => separators_in(cell, separator)) < whole_row { return false }
  if row.any(cell => spans_lines(cell) and separators_in(cell, separator) >= whole_row) {
    return true
  }

  // Quotes in several columns can share those separators out. But so can real notes, so these cells
  // also have to hold a row's names.
  parts = row
    .filter(cell => cell.has(separator))
    .flat_map(
      cell => cell.split_in(ascii_set([separator, '\r', '\n'])).map(part => names.key(part))
    )
  parts.any(part => known.intervals.has(part)) and parts.any(part => known.kinds.has(part))
}

fn spans_lines(cell: Str) -> Bool { cell.find_in(line_endings) is not none }

fn separators_in(cell: Str, separator: csv.Separator) -> Int {
  cell.bytes.count(byte => byte == separator)
}

// Goes by the columns that a catalog needs, since the others may hold anything.
fn find_separator(text: Str) -> csv.Separator {
  separators.max_by(separator => {
    var reader = csv.reader(text, separator)

    // The wrong separator can make good quotes look misplaced.
    headings = read_headings(edit reader) catch _ { return -1 }
    Column.all.count(column => headings.has(column.name))
  }) else panic("there are four separators")
}

// Returns the line of the first row in which a ditto mark opens a cell, which would swallow the
// rows up to the next quote. It can't go by the reader's cells, since that quote may not close one.
fn find_ditto_mark(text: Str, separator: csv.Separator) -> Int? {
  var rest = text.trim_prefix("\u{feff}"), line = 1, row_line = 1
  while rest.cut('"') is (unquoted, some(quoted)) {
    // A quote in the middle of a cell opens nothing, and the reader will refuse it.
    if unquoted.bytes.last() is some(last) and last != separator and last != '\n' { return none }
    line += unquoted.count("\n")
    if unquoted.has('\n') { row_line = line }

    (cell, after) = cut_at_closing_quote(quoted)
    if is_opened_by_ditto_mark(cell, separator) { return row_line }
    line += cell.count("\n")
    rest = after
  }

  none
}

fn cut_at_closing_quote(text: Str) -> (Str, Str) {
  var end = text.find_or_end('"')
  while text[end..].starts_with(`""`) { end += 2 + text[end + 2..].find_or_end('"') }
  (text[..end], text[end..].trim_prefix(`"`))
}

// Whether a quoted cell spans lines, with only spaces before its first separator or line's end.
fn is_opened_by_ditto_mark(cell: Str, separator: csv.Separator) -> Bool {
  line_end = cell.find_in(line_endings) else return false
  (start, _) = cell[..line_end].cut(separator)
  unicode.trim(start).is_empty()
}

fn read_headings(edit reader: csv.Reader) -> List<Text> {
  if not reader.next() { return [] }
  reader.row.map(heading => unicode.trim(heading).lower_ascii())
}

fn find_column(column: Column, headings: [Text]) -> Int {
  if headings.count(heading => heading == column.name) > 1 {
    fail Problem { line: none, message: "there's more than one column called \"{column.name}\"" }
  }

  headings.find(column.name)
    else fail Problem { line: none, message: "there's no column called \"{column.name}\"" }
}

fn parse_count(text: Str) -> Count? { Count.of(try text.to_int()) }
