// Words the comparison for a curator.
import printf
import unicode
import ./catalog { Catalog }
import ./comparison { Entry }
import ./rarity { Threshold }
import ./site { Band, Group, Site }
import ./tally { Tally }
import ./trials { Trial }

pub fn write(
  site: Site,
  catalog: Catalog,
  all_trials: [Trial],
  seed: Int,
  threshold: Threshold,
) -> Text {
  var report = "{counted(all_trials.size, "trial", "trials")} with seed {seed}. "
  report += "An entry is flagged if under {threshold} of them put as many finds there.\n"

  for at, group in site.groups {
    entries = List.filled_by(site.intervals.size, interval => {
      comparison.entry(catalog, all_trials, at, interval, threshold)
    })

    report += "\n{title(group)}\n{fates(all_trials, at)}\n{count_table(site, entries)}"
  }

  report
}

fn counted(count: Int, one: Str, many: Str) -> Text {
  "{count.with_commas()} {if count == 1 { one } else { many }}"
}

fn title(group: Group) -> Text { printf.replace_control_chars("{group.kind}, {group.size}") }

fn fates(all_trials: [Trial], group: Int) -> Text {
  dropped = all_trials[0].tallies[group].objects
  buried = mean(all_trials, group, tally => tally.buried).to_fixed(1)
  on_surface = mean(all_trials, group, tally => tally.on_surface).to_fixed(1)
  eroded = mean(all_trials, group, tally => tally.eroded).to_fixed(1)
  missed = mean(all_trials, group, tally => tally.missed).to_fixed(1)
  "{dropped} dropped. On average {buried} buried, {on_surface} on the surface, "
    + "{eroded} eroded away. The dig misses {missed}."
}

fn mean(all_trials: [Trial], group: Int, count: fn(Tally) -> Int) -> F64 {
  F64(all_trials.sum(trial => count(trial.tallies[group]))) / F64(all_trials.size)
}

fn count_table(site: Site, entries: [Entry]) -> Text {
  var rows: List<List<Text>> = [["interval", "cm", "catalog", "mean", "95% range", "as many"]]
  for at, entry in entries {
    var row: List<Text> = [
      site.intervals[at].name,
      depths(site.intervals[at].band),
      "{entry.cataloged}",
      entry.simulated.mean.to_fixed(2),
      "{entry.simulated.low}-{entry.simulated.high}",
    ]
    if entry.cataloged > 0 { row.push(entry.as_many.percent()) }
    if entry.is_flagged { row.push("FLAGGED") }
    rows.push(row)
  }

  unicode.format_table(rows, [:left, :right, :right, :right, :right, :right])
}

fn depths(band: Band) -> Text { "{centimeters(band.top)}-{centimeters(band.bottom)}" }

fn centimeters(millimeters: Size) -> Text {
  "{millimeters / 10}.{millimeters % 10}".without_trailing_zeros()
}
