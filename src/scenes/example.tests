// The reports on the site in examples/.
import server/scenarios
import ./command { run_drift }

with scenarios

const example_site: Str = embed "../../examples/mill-field.site"
const example_finds: Str = embed "../../examples/mill-field.csv"

// README.md quotes this report. One more random draw would change these figures.
test "the example keeps its report" {
  lines = run_drift(example_site, example_finds, "--trials 20").stdout.lines()
  expect lines.has("Spit 4    60-75      140  135.05    118-152      35%")
  expect lines.has("Dropped to match the catalog's 129: mean 158.6, 95% range 147-172.")
  expect lines.has("Plowsoil   0-20       28  28.75      27-30      85%")
}

// These figures were printed by an earlier version. One more random draw would change them.
test "a site with no plowing keeps its report" {
  site = example_site.replace("\nplowing", "\n# plowing")
  lines = run_drift(site, example_finds, "--trials 20").stdout.lines()
  expect lines.has("Spit 4    60-75      140  135.05    122-146      30%")
  expect lines.has("Dropped to match the catalog's 129: mean 158.6, 95% range 147-174.")
  expect lines.has("Plowsoil   0-20       28  28.65      26-30      85%")
}
