// drift SITE CATALOG [--trials N] [--seed N] [--threshold PERCENT]
import cli
import io
import system
import ./catalog
import ./problem { Problem }
import ./rarity { Threshold }
import ./report
import ./site_file
import ./trials

// Every trial is kept in memory, and this many are enough for the finest threshold, 0.0001%.
type TrialCount = Int where 1 <= it <= 10_000_000

// Simulates a soil column's history, and shows how often mixing alone gives each cataloged count.
data Options {
  site: cli.File,  // the column's history and the intervals that it was dug in
  catalog: cli.File,  // a CSV file with the columns interval, kind, size and count
  trials: TrialCount = 2000,  // how many times to run the history
  seed: Int = 1,  // the same seed gives the same report
  threshold: Threshold = Threshold { millionths: 50_000 },  // flag an entry that's rarer than this
}

Options is cli.Cli {
  site as "SITE", catalog as "CATALOG", threshold as "--threshold PERCENT"
}

data BadInput { message: Text }

fn read_input<T: Owned>(file: cli.File, parse: fn(Str) -> T fails Problem) -> T {
  text = io.read_text(file.path()) catch e { fail BadInput { message: "{e.unquoted()}" } }
  parse(text) catch problem {
    line = if problem.line is some(number) { ":{number}" } else { "" }
    fail BadInput { message: "{file}{line}: {problem.message}" }
  }
}

fn run(options: Options) -> Text {
  // The trials are the ones that were asked for, and they're judged by the user's threshold.
  claim before report.draft(site, _, all_trials, seed, threshold) {
    threshold == options.threshold
      and seed == options.seed
      and any trials.run(tried, _, count, tried_seed) returned made {
        identical(tried, site)
          and count == options.trials
          and tried_seed == seed
          and identical(made, all_trials)
      }
  }

  // All that the trials know of the catalog is its totals.
  claim before trials.run(site, totals, _, _) {
    (any site_file.parse(_) returned given { identical(given, site) })
      and any catalog.parse(_, _) returned found {
        totals.size == found.counts.size
          and every group, counts in found.counts { totals[group] == counts.sum() }
      }
  }

  claim before report.draft(site, found, _, _, _) { catalog.parse(_, site) returned found }
  claim if succeeds {
    any report.draft(site, _, _, _, _) returned draft { result == draft.text(site) }
  }

  site = read_input(options.site, text => site_file.parse(text))
  found = read_input(options.catalog, text => catalog.parse(text, site))
  all_trials = trials.run(site, found.totals(), options.trials, options.seed)
  report.draft(site, found, all_trials, options.seed, options.threshold).text(site)
}

pub fn main() -> u8 {
  // Nothing but the seed is left to chance.
  claim never uses Random
  claim never uses Clock

  // The report that's printed is the one for the command line's options.
  claim before run(options) {
    any cli.read<Options>(_, _, _, _, _) returned given { identical(given, options) }
  }

  claim if result == 0 { run returned _ or cli.read<Options> failed }
  claim every run(_) returned output {
    if result == 0 { io.printed() == output.bytes }
  }

  options = cli.read<Options>("drift") catch e { return cli.report(e) }
  output = run(options) catch e {
    return io.report(2, "drift: {system.unquoted_line(e.message)}")
  }

  io.with_stdout(print => print(output)) catch e {
    return io.report(3, "drift: the report is incomplete: {e}")
  }

  0
}
