// Catalogs as they're typed by hand or exported.
import server/scenarios
import ./command { expect_refusal, expect_report }
import ./sites { shallow_site, two_layer_site }

with scenarios

// The last of these rows is a stray.
fn noted_finds(first: Str, second: Str, third: Str) -> Text {
  """
    interval,kind,size,count,notes
    A,pots,small,5,{first}
    A,pots,small,4,{second}
    B,pots,small,1,{third}

    """
}

test "ditto marks that would swallow a row are refused" {
  expect_refusal(
    shallow_site,
    noted_finds("rim", `"`, `"`),
    "finds:3: a quote isn't closed on its line, and it looks like a ditto mark",
  )
}

test "quotes that would swallow a whole row are refused" {
  rows = each(
    "interval,kind,size,count,notes\nA,pots,small,100,\"\"\"\nB,pots,small,7,\"\"\"\n",
    "notes;interval;kind;size;count\n\"rim;B;pots;small;7\nabout 2\";A;pots;small;100\n",
  )
  expect_refusal(
    two_layer_site,
    rows,
    "finds:2: a quote isn't closed on its line, and it may hide a whole row",
  )
}

test "a note may span lines, be a quote or begin with a comma" {
  expected = """
    pots, small
    10 dropped. On average 10.0 buried, 0.0 on the surface, 0.0 eroded away. The dig misses 0.0.
    interval     cm  catalog   mean  95% range  as many
    A          0-10        9  10.00         10     100%
    B         10-20        1   0.00          0       0%  FLAGGED

    1 oddity, 1 flagged
    FLAGGED   pots, small: 1 in B, below its own layer
              Mixing alone put at least that many there in 0 of 2,000 trials (0%).

    Cautions
    - Flags can come by chance: judged like the catalog, 0 of 2,000 trials (0%) get one.
    """
  expect_report(shallow_site, noted_finds("\"rim,\nworn\"", `""""`, `", burnt"`), expected)
}
