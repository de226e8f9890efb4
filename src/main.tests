// The command's options, files and exit codes. The scenes on other subjects are in scenes/.
import server/scenarios { run_command, start_command }
import ./scenes/command { expect_refusal, refusal, run_drift, with_files }
import ./scenes/sites { plowed_site, still_finds, still_site }

with scenarios

test "a seed repeats its report" {
  first = run_drift(plowed_site, still_finds, "--seed 7").stdout
  expect run_drift(plowed_site, still_finds, "--seed 7").stdout == first
  expect run_drift(plowed_site, still_finds, "--seed 8").stdout.lines()[1..] != first.lines()[1..]
}

test "a mistake in a file is reported with its place" {
  with_files(still_site, still_finds, () => {
    expect run_command("site lost") == refusal("lost: no such file or folder")
  })

  finds = "{still_finds}\nPit,Roman pots,small,1"
  expect_refusal(still_site, finds, `finds:5: the site has no interval called "Pit"`)
  expect_refusal("\nplowing 1 to 2 9 in", finds, `site:2: expected "cm", but found "in"`)
  expect_refusal("", finds, "site: there's no occupation")
}

test "a wrong option is refused" {
  options = each(
    "--trials 0",
    "--trials 10000001",
    "--threshold 0.05",
    "--threshold 0%",
    "--seed x",
    "extra",
  )
  result = run_drift(still_site, still_finds, options)
  expect result.exit_code == 2 and result.stdout == ""
}

test "a reader that goes away ends the tool with 141" {
  with_files(still_site, still_finds, () => {
    process = start_command("site finds")
    process.close_output()
    expect process.wait_for_exit(1m) == 141
  })
}
