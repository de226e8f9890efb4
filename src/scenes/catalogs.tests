// Catalogs as they're typed by hand or exported.
import server/scenarios
import ./command { expect_refusal, expect_report }
import ./sites { shallow_site, two_layer_site }

with scenarios

const hidden_row = "a quote isn't closed on its line, and it may hide a whole row"

// The last of these rows is a stray.
fn noted_finds(first: Str, second: Str, third: Str) -> Text {
  """
    interval,kind,size,count,notes
    A,pots,small,5,{first}
    A,pots,small,4,{second}
    B,pots,small,1,{third}

    """
}

test "ditto marks that would swallow a row are refused" {
  expect_refusal(
    shallow_site,
    noted_finds("rim", `"`, `"`),
    "finds:3: a quote isn't closed on its line, and it looks like a ditto mark",
  )
}

test "quotes that would swallow a whole row are refused" {
  rows = each(
    "interval,kind,size,count,notes\nA,pots,small,100,\"\"\"\nB,pots,small,7,\"\"\"\n",
    "notes;interval;kind;size;count\n\"rim;B;pots;small;7\nabout 2\";A;pots;small;100\n",
  )
  expect_refusal(two_layer_site, rows, "finds:2: {hidden_row}")
}

test "a note may span lines, be a quote or begin with a comma" {
  expected = """
    pots, small
    10 dropped. On average 10.0 buried, 0.0 on the surface, 0.0 eroded away. The dig misses 0.0.
    interval     cm  catalog   mean  95% range  as many
    A          0-10        9  10.00         10     100%
    B         10-20        1   0.00          0       0%  FLAGGED

    1 oddity, 1 flagged
    FLAGGED   pots, small: 1 in B, below its own layer
              Mixing alone put at least that many there in 0 of 2,000 trials (0%).

    Cautions
    - Flags can come by chance: judged like the catalog, 0 of 2,000 trials (0%) get one.
    """
  expect_report(shallow_site, noted_finds("\"rim,\nworn\"", `""""`, `", burnt"`), expected)
}

test "a spreadsheet's rows are added up, and each kind's total gets its own caution" {
  site = """
    occupation 100 to 200 5 small pots
    occupation 100 to 200 0 large coins
    deposit 200 to 300 5 cm
    interval 0 to 10 cm A
    interval 10 to 20 cm B
    """
  finds = "\u{feff}Count\tSize\tKind\tInterval\r\n4\tsmall\tpots\tA\r\n\t\t\t\r\n"
    + "2\tSmall\tPOTS\ta\r\n1\tlarge\tcoins\tB\r\n"
  expected = """
    pots, small
    5 dropped. On average 5.0 buried, 0.0 on the surface, 0.0 eroded away. The dig misses 0.0.
    interval     cm  catalog  mean  95% range  as many
    A          0-10        6  5.00          5       0%  FLAGGED
    B         10-20        0  0.00          0

    coins, large
    0 dropped. On average 0.0 buried, 0.0 on the surface, 0.0 eroded away. The dig misses 0.0.
    interval     cm  catalog  mean  95% range  as many
    A          0-10        0  0.00          0
    B         10-20        1  0.00          0       0%  FLAGGED

    2 oddities, 2 flagged
    FLAGGED   pots, small: 6 in A, within its own layer
              Mixing alone put at least that many there in 0 of 2,000 trials (0%).
    FLAGGED   coins, large: 1 in B, though none was dropped
              Mixing alone put at least that many there in 0 of 2,000 trials (0%).

    Cautions
    - pots, small: the catalog has 6 in all, but trials dig 5. Check the number dropped.
    - coins, large: the catalog has 1 in all, but trials dig 0. Check the number dropped.
    - Flags can come by chance: judged like the catalog, 0 of 2,000 trials (0%) get one.
    """
  expect_report(site, finds, expected)
}

test "notes in two columns may span lines and name intervals" {
  finds = """
    interval,kind,size,count,notes,colors
    A,pots,small,10,"joins in A, B, C,
    D","red, gray, buff,
    black"
    """
  expected = """
    pots, small
    10 dropped. On average 10.0 buried, 0.0 on the surface, 0.0 eroded away. The dig misses 0.0.
    interval     cm  catalog   mean  95% range  as many
    A          0-10       10  10.00         10     100%
    B         10-20        0   0.00          0

    No find lies outside its own layer, and no entry is flagged.
    """
  expect_report(shallow_site, finds, expected)
}

test "ditto marks in several columns are refused" {
  marks = `""",""","""`
  finds = "interval,kind,size,count,fabric,form,notes\n"
    + "A,pots,small,10,{marks}\nB,pots,small,7,{marks}\n"
  expect_refusal(shallow_site, finds, "finds:2: {hidden_row}")
}

test "a row that may be hidden is reported after a wrong row, and before a slip" {
  site = "{shallow_site}\noccupation 1 to 100 3 small pots #2nd phase"
  finds = "interval,kind,size,count,notes\nA,pots,small,10,\"rim\nB,pots,small,3,about 2\"\n"
  expect_refusal(site, finds, "finds:2: {hidden_row}")
  expect_refusal(
    site,
    "{finds}Pit,pots,small,1,\n",
    `finds:4: the site has no interval called "Pit"`,
  )
}
