// Reads the catalog, a CSV file that says how many finds of each kind and size an interval held.
import csv
import unicode
import ./site { Count, Site }
import ./site_file { Problem }

// A count for each of the site's groups, and within that for each interval.
pub data Catalog { counts: List<List<Int>> }

data Row { interval: Text, kind: Text, size: Text, count: Text }
Row is csv.Csv

pub fn parse(text: Str, site: Site) -> Catalog {
  read_rows(text, site) catch e {
    fail match e {
      Problem(problem) => problem
      csv.ParseError(error) => Problem { line: error.line, message: "{error.kind.message()}" }
      csv.RecordError(error) => Problem { line: error.line, message: "{error.message}" }
    }
  }
}

fn read_rows(text: Str, site: Site) -> Catalog {
  var reader = csv.named_reader(text, csv.guess_separator(text))
  reader.rename_columns(name => unicode.trim(name).lower_ascii())
  for column in csv.column_names<Row>() {
    if not reader.names.has(column) {
      fail Problem { line: none, message: "there's no column called \"{column}\"" }
    }
  }

  var counts = List.filled(site.groups.size, List.filled(site.intervals.size, 0))
  while reader.next() {
    if reader.row.all(cell => unicode.trim(cell).is_empty()) { continue }
    row = reader.decode<Row>(csv.RecordOptions { trim_cells: true })

    // A name that the site lacks is refused. No trial could produce it, so a slip of the pen would
    // otherwise be flagged as a discovery.
    line = reader.line
    interval = site.find_interval(row.interval)
      else fail Problem { line, message: "the site has no interval called \"{row.interval}\"" }
    group = site.find_group(row.kind, row.size) else fail Problem {
      line,
      message: "no occupation drops \"{row.kind}\" of size \"{row.size}\"",
    }

    count = parse_count(row.count)
      else fail Problem { line, message: "the count \"{row.count}\" isn't from 0 to a billion" }
    counts[group][interval] += count
  }

  Catalog { counts }
}

fn parse_count(text: Str) -> Count? { Count.of(try unicode.trim(text).to_int()) }
