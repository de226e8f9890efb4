// Reads the catalog, a CSV file that says how many finds of each kind and size an interval held.
import csv
import unicode
import ./problem { Problem }
import ./quotes { WatchedReader }
import ./site { Count, Group, Site }

// A count for each of the site's groups, and within that for each interval.
pub data Catalog { counts: List<List<Int>> }

// Returns each group's finds, over all the intervals.
pub fn Catalog.totals(self) -> List<Size> { @counts.map(counts => Size(counts.sum())) }

type Column = interval | kind | size | count

const separators: List<csv.Separator> = [',', ';', '\t', '|']

// A catalog with several problems is refused for the one that's looked for first.
pub fn parse(text: Str, site: Site) -> Catalog {
  separator = find_separator(text)
  quotes.refuse_ditto_marks(text, separator)

  var reader = WatchedReader(text, separator, site)
  (catalog, has_row) = add_up_rows(edit reader, site) catch csv.ParseError(error) {
    fail Problem { line: error.line, message: "{error.kind.message()}" }
  }

  // These come last because they may be false alarms, about a real note or a real name.
  reader.refuse_hidden_rows()
  refuse_slips(site.groups, has_row)
  catalog
}

// Also returns whether each of the site's groups has a row, even one with a count of 0.
fn add_up_rows(edit reader: WatchedReader, site: Site) -> (Catalog, List<Bool>) {
  headings = if reader.next() { headings_in(reader.row()) } else { [] }
  places = Column.all.map(column => find_column(column, headings))

  // Finding a name is slow, and a long catalog repeats each one many times.
  var intervals = Map<Text, Int?>(), groups = Map<(Text, Text), Int?>()
  var counts = List.filled(site.groups.size, List.filled(site.intervals.size, 0))
  var has_row = List.filled(site.groups.size, false)
  while reader.next() {
    line = reader.line()
    row = reader.row()
    if row.size != headings.size { fail csv.ParseError { line, kind: :wrong_cell_count } }
    if row.all(cell => unicode.trim(cell).is_empty()) { continue }
    [name, kind, size, digits] =
      places.map(at => unicode.trim(row[at])) else panic("there are four columns")

    // A name that the site lacks is refused. No trial could produce it, so a slip of the pen would
    // otherwise be flagged as a discovery.
    interval = intervals.get_or_insert_by(name, () => site.find_interval(name))
      else fail Problem { line, message: "the site has no interval called \"{name}\"" }
    group = groups.get_or_insert_by((kind, size), () => site.find_group(kind, size))
      else fail Problem { line, message: "no occupation drops \"{kind}\" of size \"{size}\"" }
    count = parse_count(digits)
      else fail Problem { line, message: "the count \"{digits}\" isn't from 0 to a billion" }
    counts[group][interval] += count
    has_row[group] = true
  }

  (Catalog { counts }, has_row)
}

// An occupation that looks mistyped is accepted only if the catalog names its group too.
fn refuse_slips(groups: [Group], has_row: [Bool]) {
  for at, group in groups {
    if has_row[at] or not may_be_slip(group) { continue }
    fail Problem {
      line: none,
      message: "no catalog row names \"{group.kind}\" of size \"{group.size.spelling}\". "
        + "Mend its occupation, or add a row with a count of 0",
    }
  }
}

// Whether the names may have taken in a comment, as in "pots #2nd phase", or the end of an amount
// such as "1 000" or "75 %".
fn may_be_slip(group: Group) -> Bool {
  [group.kind, group.size.key].any(name => name.has('#') or name.has('%'))
    or group.size.key.bytes.all(byte => byte.is_digit())
}

// Goes by the columns that a catalog needs, since the others may hold anything.
fn find_separator(text: Str) -> csv.Separator {
  separators.max_by(separator => {
    var reader = csv.reader(text, separator)

    // The wrong separator can make good quotes look misplaced.
    has_headings = reader.next() catch _ { false }
    if not has_headings { return -1 }
    headings = headings_in(reader.row)
    Column.all.count(column => headings.has(column.name))
  }) else panic("there are four separators")
}

fn headings_in(row: [Text]) -> List<Text> { row.map(cell => unicode.trim(cell).lower_ascii()) }

fn find_column(column: Column, headings: [Text]) -> Int {
  if headings.count(heading => heading == column.name) > 1 {
    fail Problem { line: none, message: "there's more than one column called \"{column.name}\"" }
  }

  headings.find(column.name)
    else fail Problem { line: none, message: "there's no column called \"{column.name}\"" }
}

fn parse_count(text: Str) -> Count? { Count.of(try text.to_int()) }
