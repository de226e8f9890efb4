// Two defenses against quotes that would join a catalog's rows into one cell, and so lose finds.
// One looks for ditto marks, and the other for cells that have room for a whole row.
import csv
import unicode
import ./names
import ./problem { Problem }
import ./site { Site }

const line_endings = ascii_set("\r\n")

pub fn refuse_ditto_marks(text: Str, separator: csv.Separator) {
  line = find_ditto_mark(text, separator) else return
  fail Problem { line, message: "a quote isn't closed on its line, and it looks like a ditto mark" }
}

// Returns the line of the first row in which a ditto mark opens a cell, which would swallow the
// rows up to the next quote. It can't go by the reader's cells, since that quote may not close one.
fn find_ditto_mark(text: Str, separator: csv.Separator) -> Int? {
  var rest = text.trim_prefix("\u{feff}"), line = 1, row_line = 1
  while rest.cut('"') is (unquoted, some(quoted)) {
    // A quote in the middle of a cell opens nothing, and the reader will refuse it.
    if unquoted.bytes.last() is some(last) and last != separator and last != '\n' { return none }
    line += unquoted.count("\n")
    if unquoted.has('\n') { row_line = line }

    (cell, after) = cut_at_closing_quote(quoted)
    if is_opened_by_ditto_mark(cell, separator) { return row_line }
    line += cell.count("\n")
    rest = after
  }

  none
}

fn cut_at_closing_quote(text: Str) -> (Str, Str) {
  var end = text.find_or_end('"')
  while text[end..].starts_with(`""`) { end += 2 + text[end + 2..].find_or_end('"') }
  (text[..end], text[end..].trim_prefix(`"`))
}

// Whether a quoted cell spans lines, with only spaces before its first separator or line's end.
fn is_opened_by_ditto_mark(cell: Str, separator: csv.Separator) -> Bool {
  line_end = cell.find_in(line_endings) else return false
  (start, _) = cell[..line_end].cut(separator)
  unicode.trim(start).is_empty()
}

// A CSV reader that notes the first row whose quotes may hide another.
pub type WatchedReader {
  reader: csv.Reader,
  separator: csv.Separator,
  known: KnownNames,
  suspect_line: Int? = none,
}

pub fn WatchedReader.new(text: Str, separator: csv.Separator, site: Site) -> WatchedReader {
  WatchedReader { reader: csv.reader(text, separator), separator, known: KnownNames(site) }
}

pub fn WatchedReader.row(self) -> [Text] { @reader.row }
pub fn WatchedReader.line(self) -> Size { @reader.line }

// Moves to the next row, and returns false if there's none.
pub fn WatchedReader.next(edit self) -> Bool {
  if not @reader.next() { return false }
  if @suspect_line is none and may_hide_row(@reader.row, @separator, @known) {
    @suspect_line = @reader.line
  }

  true
}

pub fn WatchedReader.refuse_hidden_rows(self) {
  line = @suspect_line else return
  fail Problem { line, message: "a quote isn't closed on its line, and it may hide a whole row" }
}

// The keys of a site's names.
data KnownNames { intervals: Set<Text>, kinds: Set<Text> }

fn KnownNames.new(site: Site) -> KnownNames {
  KnownNames {
    intervals: Set.of(site.intervals.map(interval => names.key(interval.name))),
    kinds: Set.of(site.groups.map(group => names.key(group.kind))),
  }
}

// Quotes that join two rows have to take in as many separators as there are between a row's cells.
fn may_hide_row(row: [Text], separator: csv.Separator, known: KnownNames) -> Bool {
  whole_row = row.size - 1
  if not row.any(cell => spans_lines(cell)) { return false }
  if row.sum(cell => separators_in(cell, separator)) < whole_row { return false }
  if row.any(cell => spans_lines(cell) and separators_in(cell, separator) >= whole_row) {
    return true
  }

  // Quotes in several columns can share those separators out. But so can real notes, so these cells
  // also have to hold a row's names.
  parts = row
    .filter(cell => cell.has(separator))
    .flat_map(
      cell => cell.split_in(ascii_set([separator, '\r', '\n'])).map(part => names.key(part))
    )
  parts.any(part => known.intervals.has(part)) and parts.any(part => known.kinds.has(part))
}

fn spans_lines(cell: Str) -> Bool { cell.find_in(line_endings) is not none }

fn separators_in(cell: Str, separator: csv.Separator) -> Int {
  cell.bytes.count(byte => byte == separator)
}
