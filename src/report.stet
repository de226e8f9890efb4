// Words the comparison for a curator.
import printf
import unicode
import ./catalog { Catalog }
import ./comparison { Entry }
import ./layer { Position }
import ./rarity { Frequency, Spread, Threshold }
import ./site { Band, Group, Site }
import ./tally { Tally }
import ./timeline
import ./trials { Trial }

pub fn write(
  site: Site,
  catalog: Catalog,
  all_trials: [Trial],
  seed: Int,
  threshold: Threshold,
) -> Text {
  var report = "{counted(all_trials.size, "trial", "trials")} with seed {seed}. "
  report += "An entry is flagged if under {threshold} of them put as many finds there.\n"

  var oddities = List<Oddity>(), cautions = List<Text>()
  for at, group in site.groups {
    entries = List.filled_by(site.intervals.size, interval => {
      comparison.entry(catalog, all_trials, at, interval, threshold)
    })

    report += "\n{title(group)}\n{fates(all_trials, at)}\n{count_table(site, entries)}"
    oddities.append(find_oddities(site, group, entries))
    if total_caution(group, catalog.counts[at].sum(), comparison.total_dug(all_trials, at))
        is some(caution) {
      cautions.push(caution)
    }
  }

  if oddities.any(oddity => oddity.entry.is_flagged) {
    by_chance = comparison.flagged_by_chance(all_trials, threshold)
    cautions.push(
      "Flags can come by chance: judged like the catalog, {how_often(by_chance)} get one."
    )
  }

  if all_trials.size < threshold.trials_needed() {
    needed = threshold.trials_needed().with_commas()
    cautions.push("A threshold of {threshold} needs at least {needed} trials to be reliable.")
  }

  report += "\n{oddity_list(oddities)}"
  if not cautions.is_empty() { report += "\nCautions\n" }
  for caution in cautions { report += "- {caution}\n" }
  report
}

// The number dropped is the user's guess, and a wrong one makes every entry look too rare or too
// common.
fn total_caution(group: Group, cataloged: Int, dug: Spread) -> Text? {
  if dug.low <= cataloged <= dug.high { return none }
  "{title(group)}: the catalog has {cataloged} in all, but trials dig {range(dug)}. Check the number dropped."
}

fn range(spread: Spread) -> Text {
  if spread.low == spread.high { "{spread.low}" } else { "{spread.low}-{spread.high}" }
}

data Oddity { finds: Text, entry: Entry }

// An oddity is an entry that lies outside its own layer, or that's flagged.
fn find_oddities(site: Site, group: Group, entries: [Entry]) -> List<Oddity> {
  steps = timeline.steps(site, group.size)
  var oddities = List<Oddity>()
  for at, entry in entries {
    if entry.cataloged == 0 { continue }
    interval = site.intervals[at]
    position = layer.position(interval.band, group, steps)
    if position == :inside and not entry.is_flagged { continue }
    place = "{printf.replace_control_chars(interval.name)}, {describe(position)}"
    oddities.push(Oddity { finds: "{title(group)}: {entry.cataloged} in {place}", entry })
  }

  oddities
}

table describe(position: Position) -> Str {
  :inside        => "within its own layer"
  :below         => "below its own layer"
  :above         => "above its own layer"
  :between       => "between its own layers"
  :layers_eroded => "though its own layer was eroded away"
}

// The rarest come first.
fn oddity_list(oddities: [Oddity]) -> Text {
  if oddities.is_empty() {
    return "No find lies outside its own layer, and no entry is flagged.\n"
  }

  flagged = oddities.count(oddity => oddity.entry.is_flagged)
  var list = "{counted(oddities.size, "oddity", "oddities")}, {flagged} flagged\n"
  for oddity in oddities.sorted_by(each => each.entry.as_many.hits) {
    verdict = if oddity.entry.is_flagged { "FLAGGED " } else { "ordinary" }
    list += "{verdict}  {oddity.finds}\n"
    list += "          Mixing alone put at least that many there in {how_often(oddity.entry.as_many)}.\n"
  }

  list
}

fn how_often(frequency: Frequency) -> Text {
  trials = counted(frequency.trials, "trial", "trials")
  "{frequency.hits.with_commas()} of {trials} ({frequency.percent()})"
}

fn counted(count: Int, one: Str, many: Str) -> Text {
  "{count.with_commas()} {if count == 1 { one } else { many }}"
}

fn title(group: Group) -> Text { printf.replace_control_chars("{group.kind}, {group.size}") }

fn fates(all_trials: [Trial], group: Int) -> Text {
  dropped = all_trials[0].tallies[group].objects
  buried = mean(all_trials, group, tally => tally.buried).to_fixed(1)
  on_surface = mean(all_trials, group, tally => tally.on_surface).to_fixed(1)
  eroded = mean(all_trials, group, tally => tally.eroded).to_fixed(1)
  missed = mean(all_trials, group, tally => tally.missed).to_fixed(1)
  "{dropped} dropped. On average {buried} buried, {on_surface} on the surface, "
    + "{eroded} eroded away. The dig misses {missed}."
}

fn mean(all_trials: [Trial], group: Int, count: fn(Tally) -> Int) -> F64 {
  F64(all_trials.sum(trial => count(trial.tallies[group]))) / F64(all_trials.size)
}

fn count_table(site: Site, entries: [Entry]) -> Text {
  var rows: List<List<Text>> = [["interval", "cm", "catalog", "mean", "95% range", "as many"]]
  for at, entry in entries {
    var row: List<Text> = [
      site.intervals[at].name,
      depths(site.intervals[at].band),
      "{entry.cataloged}",
      entry.simulated.mean.to_fixed(2),
      range(entry.simulated),
    ]
    if entry.cataloged > 0 { row.push(entry.as_many.percent()) }
    if entry.is_flagged { row.push("FLAGGED") }
    rows.push(row)
  }

  unicode.format_table(rows, [:left, :right, :right, :right, :right, :right])
}

fn depths(band: Band) -> Text { "{centimeters(band.top)}-{centimeters(band.bottom)}" }

fn centimeters(millimeters: Size) -> Text {
  "{millimeters / 10}.{millimeters % 10}".without_trailing_zeros()
}
