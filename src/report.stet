// Words the comparison for a curator.
import printf
import unicode
import ./catalog { Catalog }
import ./comparison { Comparison, Entry, Fates, is_rare }
import ./layer { Position }
import ./rarity { Frequency, Spread, Threshold }
import ./site { Band, Group, Interval, Site }
import ./trials { Trial }

// The report's parts, in the order that they're printed.
pub data Report { heading: Text, tables: List<Table>, oddities: List<Oddity>, cautions: List<Text> }

// One group's counts. It has a row of headings, and then a row for each interval.
pub data Table { caption: Text, rows: List<List<Text>> }

// An entry that lies outside its own layer, or that's flagged.
pub data Oddity { group_index: Int, interval_index: Int, position: Position, entry: Entry }

pub fn draft(
  site: Site,
  catalog: Catalog,
  all_trials: [Trial],
  seed: Int,
  threshold: Threshold,
) -> Report {
  // An interval's row says FLAGGED exactly when its entry is rare.
  claim result.tables.size == site.groups.size
  claim every group_index, table in result.tables {
    table.rows.size == 1 + site.intervals.size and every at in 0..site.intervals.size {
      shows(
        table.rows[1 + at],
        site.intervals[at],
        is_rare(catalog, all_trials, group_index, at, threshold),
      )
    }
  }

  // The flagged oddities are just the rare entries.
  claim every oddity in result.oddities {
    oddity.entry.is_flagged
      == is_rare(catalog, all_trials, oddity.group_index, oddity.interval_index, threshold)
  }

  claim every group_index in 0..site.groups.size {
    every at in 0..site.intervals.size {
      if is_rare(catalog, all_trials, group_index, at, threshold) {
        lists(result.oddities, group_index, at)
      }
    }
  }

  var heading = "{counted(all_trials.size, "trial", "trials")} with seed {seed}. "
  heading += "An entry is flagged if under {threshold} of them put as many finds there.\n"

  var tables = List<Table>(), oddities = List<Oddity>(), cautions = List<Text>()
  for at, group in site.groups {
    invariant tables.size == at
    invariant every done in 0..at {
      every row in 0..site.intervals.size {
        if is_rare(catalog, all_trials, done, row, threshold) { lists(oddities, done, row) }
      }
    }

    compared = comparison.compare(site, catalog, all_trials, at, threshold)
    tables.push(Table {
      caption: caption(group, compared),
      rows: count_rows(site, compared.entries),
    })

    oddities.append(find_oddities(at, compared))
    cautions.append(group_cautions(group, compared))
  }

  cautions.append(overall_cautions(all_trials, threshold, oddities))

  // The rarest come first.
  oddities.sort_by(oddity => oddity.entry.as_many.hits)
  Report { heading, tables, oddities, cautions }
}

spec fn shows(row: [Text], interval: Interval, is_flagged: Bool) -> Bool {
  row.size >= 5 and row[0] == interval.name and (row[row.size - 1] == "FLAGGED") == is_flagged
}

spec fn lists(oddities: [Oddity], group_index: Int, interval_index: Int) -> Bool {
  any oddity in oddities {
    oddity.group_index == group_index and oddity.interval_index == interval_index
  }
}

pub fn Report.text(self, site: Site) -> Text {
  // Every table and every oddity is printed, once.
  claim result
    == @heading
      + @tables.flat_map(table => table.text().bytes)
      + "\n{summary(@oddities)}"
      + @oddities.flat_map(oddity => oddity.text(site).bytes)
      + caution_list(@cautions)

  tables = @tables.map(table => table.text()).join("")
  oddities = @oddities.map(oddity => oddity.text(site)).join("")
  prove tables.bytes == @tables.flat_map(table => table.text().bytes)
  prove oddities.bytes == @oddities.flat_map(oddity => oddity.text(site).bytes)
  "{@heading}{tables}\n{summary(@oddities)}{oddities}{caution_list(@cautions)}"
}

const alignments: List<unicode.Align> = [:left, :right, :right, :right, :right, :right]

fn Table.text(self) -> Text {
  claim result.ends_with(unicode.format_table(@rows, alignments))

  "\n{@caption}\n{unicode.format_table(@rows, alignments)}"
}

fn Oddity.text(self, site: Site) -> Text {
  claim result.starts_with("FLAGGED") == @entry.is_flagged

  verdict = if @entry.is_flagged { "FLAGGED " } else { "ordinary" }
  interval = printf.replace_control_chars(site.intervals[@interval_index].name)
  finds =
    "{title(site.groups[@group_index])}: {@entry.cataloged} in {interval}, {describe(@position)}"
  "{verdict}  {finds}\n"
    + "          Mixing alone put at least that many there in {how_often(@entry.as_many)}.\n"
}

fn caution_list(cautions: [Text]) -> Text {
  var list = if cautions.is_empty() { "" } else { "\nCautions\n" }
  for caution in cautions { list += "- {caution}\n" }
  list
}

fn group_cautions(group: Group, compared: Comparison) -> List<Text> {
  finds = compared.finds
  var cautions = List<Text>()
  match compared.total {
    // A count is the user's guess, and a wrong one makes every entry look too rare or too common.
    :counted(_, dug) => if not (dug.low <= finds <= dug.high) {
      cautions.push(
        "the catalog has {finds} in all, but trials dig {range(dug)}. Check the number dropped."
      )
    }
    :matched(_, gave_up) => {
      if gave_up.hits > 0 {
        cautions.push(
          "{how_often(gave_up)} gave up before digging the catalog's {finds}. "
            + "Check the history and the intervals."
        )
      }

      // Every find is then a stray, and enough drops would explain any number of them.
      if finds > 0 and not compared.positions.has(:inside) {
        cautions.push("its own layer wasn't dug, so check that the number dropped is plausible.")
      }
    }
  }

  cautions.map(caution => "{title(group)}: {caution}")
}

fn overall_cautions(all_trials: [Trial], threshold: Threshold, oddities: [Oddity]) -> List<Text> {
  var cautions = List<Text>()
  if oddities.any(oddity => oddity.entry.is_flagged) {
    by_chance = comparison.flagged_by_chance(all_trials, threshold)
    cautions.push(
      "Flags can come by chance: judged like the catalog, {how_often(by_chance)} get one."
    )
  }

  if all_trials.size < threshold.trials_needed() {
    needed = threshold.trials_needed().with_commas()
    cautions.push("A threshold of {threshold} needs at least {needed} trials to be reliable.")
  }

  cautions
}

fn range(spread: Spread) -> Text {
  if spread.low == spread.high { "{spread.low}" } else { "{spread.low}-{spread.high}" }
}

fn find_oddities(group_index: Int, compared: Comparison) -> List<Oddity> {
  claim every oddity in result {
    oddity.group_index == group_index
      and 0 <= oddity.interval_index < compared.entries.size
      and identical(oddity.entry, compared.entries[oddity.interval_index])
  }

  claim every at, entry in compared.entries {
    if entry.is_flagged and entry.cataloged > 0 { lists(result, group_index, at) }
  }

  var oddities = List<Oddity>()
  for at, entry in compared.entries {
    if entry.cataloged == 0 { continue }
    position = compared.positions[at]
    if position == :inside and not entry.is_flagged { continue }
    oddities.push(Oddity { group_index, interval_index: at, position, entry })
  }

  oddities
}

table describe(position: Position) -> Str {
  :inside        => "within its own layer"
  :below         => "below its own layer"
  :above         => "above its own layer"
  :between       => "between its own layers"
  :layers_eroded => "though its own layer was eroded away"
  :none_dropped  => "though none was dropped"
}

fn summary(oddities: [Oddity]) -> Text {
  if oddities.is_empty() {
    return "No find lies outside its own layer, and no entry is flagged.\n"
  }

  flagged = oddities.count(oddity => oddity.entry.is_flagged)
  "{counted(oddities.size, "oddity", "oddities")}, {flagged} flagged\n"
}

fn how_often(frequency: Frequency) -> Text {
  trials = counted(frequency.trials, "trial", "trials")
  "{frequency.hits.with_commas()} of {trials} ({frequency.percent()})"
}

fn counted(count: Int, one: Str, many: Str) -> Text {
  "{count.with_commas()} {if count == 1 { one } else { many }}"
}

fn title(group: Group) -> Text {
  printf.replace_control_chars("{group.kind}, {group.size.spelling}")
}

fn caption(group: Group, compared: Comparison) -> Text {
  fates = describe_fates(compared.fates)
  match compared.total {
    :counted(dropped, _) => "{title(group)}\n{dropped} dropped. {fates}"
    :matched(dropped, _) => {
      number = "mean {dropped.mean.to_fixed(1)}, 95% range {range(dropped)}"
      "{title(group)}\nDropped to match the catalog's {compared.finds}: {number}.\n{fates}"
    }
  }
}

fn describe_fates(fates: Fates) -> Text {
  "On average {fates.buried.to_fixed(1)} buried, {fates.on_surface.to_fixed(1)} on the surface, "
    + "{fates.eroded.to_fixed(1)} eroded away. The dig misses {fates.missed.to_fixed(1)}."
}

fn count_rows(site: Site, entries: [Entry]) -> List<List<Text>> {
  claim result.size == 1 + entries.size
  claim every at, entry in entries { shows(result[1 + at], site.intervals[at], entry.is_flagged) }

  var rows: List<List<Text>> = [["interval", "cm", "catalog", "mean", "95% range", "as many"]]
  for at, entry in entries { rows.push(count_row(site.intervals[at], entry)) }
  rows
}

fn count_row(interval: Interval, entry: Entry) -> List<Text> {
  claim shows(result, interval, entry.is_flagged)

  var row: List<Text> = [
    interval.name,
    depths(interval.band),
    "{entry.cataloged}",
    entry.simulated.mean.to_fixed(2),
    range(entry.simulated),
  ]
  if entry.cataloged > 0 { row.push(entry.as_many.percent()) }
  if entry.is_flagged { row.push("FLAGGED") }
  row
}

fn depths(band: Band) -> Text { "{centimeters(band.top)}-{centimeters(band.bottom)}" }

fn centimeters(millimeters: Size) -> Text {
  "{millimeters / 10}.{millimeters % 10}".without_trailing_zeros()
}
