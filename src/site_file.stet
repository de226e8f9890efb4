// Reads a site file, which has one event, dug interval or bedrock on each line, in any order.
import unicode
import ./bedrock
import ./matching
import ./names
import ./phrase { Mistake, Phrase }
import ./site {
  Burrower, Burrowing, Deposit, Erosion, Group, Interval, Occupation, Plowing, Site, Trampling,
}

// What's wrong with an input file. A problem with the whole file has no line.
pub data Problem { line: Int?, message: Text }

type Keyword = deposit | erosion | plowing | burrowing | trampling | occupation | interval | bedrock

const every_size = "all"

// A size that a line expects an occupation to have. `name` is how a message spells it.
data Mention { line: Int, size: Text, name: Text }

pub fn parse(text: Str) -> Site {
  // No depth is in two intervals, so there's never a choice of where to bag a find.
  claim if succeeds { are_apart(result.intervals) }
  claim if succeeds { is_above_bedrock(result) }
  claim if succeeds { cover_no_size_twice(result.tramplings) }
  claim if succeeds { result.groups.all(group => amounts_agree(group.occupations)) }

  var site = Site {}, mentions = List<Mention>()
  for index, line in lines(text.trim_prefix("\u{feff}")) {
    var phrase = Phrase(line)
    if phrase.is_done() { continue }
    size_names = read_line(edit site, edit phrase, mentions) catch mistake {
      fail Problem { line: index + 1, message: mistake.message }
    }

    for name in size_names {
      mentions.push(Mention { line: index + 1, size: names.key(name), name })
    }
  }

  if site.groups.is_empty() {
    fail Problem { line: none, message: "there's no occupation" }
  }

  if site.intervals.is_empty() { fail Problem { line: none, message: "there's no interval" } }

  // A misspelled size would quietly turn mixing off, and make ordinary finds look odd.
  for mention in mentions {
    if not site.groups.any(group => group.size == mention.size) {
      fail Problem {
        line: mention.line,
        message: "no occupation has objects of size \"{mention.name}\"",
      }
    }
  }

  for group in site.groups {
    check_amounts(group) catch mistake {
      fail Problem { line: none, message: "{group.kind}, {group.size_name}: {mistake.message}" }
    }
  }

  site.intervals.sort_by(interval => interval.band.top)
  check_bedrock(site)
  site
}

// Either all have counts, or none does and the shares make just 100% with no "some", or less with
// one.
spec fn amounts_agree(occupations: [Occupation]) -> Bool {
  percent = occupations.sum(each => if each.amount is :share(share) { share } else { 0 })
  has_some = occupations.any(each => each.amount == :unknown)
  occupations.all(each => each.amount is :count(_))
    or (occupations.all(each => each.amount is not :count(_))
      and if has_some { percent < 100 } else { percent == 100 })
}

fn check_amounts(group: Group) {
  claim succeeds == amounts_agree(group.occupations)

  if not group.is_matched() { return }
  if group.occupations.any(occupation => occupation.amount is :count(_)) {
    fail Mistake { message: `it can't have a count beside "some" or shares, which must make 100%` }
  }

  stated = matching.stated_percent(group)
  if group.occupations.any(occupation => occupation.amount == :unknown) {
    if stated >= 100 {
      fail Mistake { message: "its shares make {stated}%, but must be under 100% beside \"some\"" }
    }
  } else if stated != 100 {
    fail Mistake { message: "its shares make {stated}%, but must make 100%" }
  }
}

spec fn is_above_bedrock(site: Site) -> Bool {
  bedrock.fits(site)
    and if site.bedrock is some(rock) {
      site.intervals.all(interval => interval.band.bottom <= rock)
    }
}

fn check_bedrock(site: Site) {
  claim succeeds == is_above_bedrock(site)

  rock = site.bedrock else return
  if site.intervals.first_where(interval => interval.band.bottom > rock) is some(interval) {
    fail Problem { line: none, message: "the interval \"{interval.name}\" goes below the bedrock" }
  }

  clash = bedrock.find_clash(site) else return
  message = match clash {
    :ground(year) => "the ground is below the bedrock in {date(year)}"
    :plow(year) => "the plow is deeper than the soil over the bedrock in {date(year)}"
  }

  fail Problem { line: none, message }
}

fn date(year: Int) -> Text {
  if year >= 1 { "AD {year}" } else { "{1 - year} BC" }
}

// LF, CR LF and a lone CR each end one line.
fn lines(text: Str) -> List<Str> { text.lines().flat_map(line => line.split('\r').list()) }

spec fn are_apart(intervals: [Interval]) -> Bool {
  every a, first in intervals {
    every b, second in intervals {
      a == b or first.band.bottom <= second.band.top or second.band.bottom <= first.band.top
    }
  }
}

spec fn cover_no_size_twice(tramplings: [Trampling]) -> Bool {
  every a, first in tramplings {
    every b, second in tramplings {
      a == b or every size: Text { not (first.covers(size) and second.covers(size)) }
    }
  }
}

// Adds a line to the site, and returns the names of the sizes that it expects an occupation to
// have.
fn read_line(edit site: Site, edit phrase: Phrase, mentions: [Mention]) -> List<Text> {
  claim if are_apart(old site.intervals) { are_apart(site.intervals) }
  claim if cover_no_size_twice(old site.tramplings) { cover_no_size_twice(site.tramplings) }

  var size_names = List<Text>()
  match read_keyword(edit phrase) {
    :deposit => site.deposits.push(Deposit { years: phrase.span(), thickness: phrase.length() })
    :plowing => site.plowings.push(Plowing { years: phrase.span(), reach: phrase.length() })
    :erosion => site.erosions.push(read_erosion(edit phrase, edit size_names))
    :burrowing => site.burrowings.push(read_burrowing(edit phrase, edit size_names))
    :trampling => {
      trampling = read_trampling(site.tramplings, mentions, edit phrase, edit size_names)
      site.tramplings.push(trampling)
    }
    :occupation => read_occupation(edit site, edit phrase)
    :interval => read_interval(edit site, edit phrase)
    :bedrock => {
      if site.bedrock is not none { fail Mistake { message: "there's already a bedrock line" } }
      site.bedrock = phrase.length()
    }
  }

  phrase.finish()
  size_names
}

fn read_keyword(edit phrase: Phrase) -> Keyword {
  for keyword in Keyword.all {
    if phrase.accept(keyword.name) { return keyword }
  }

  fail phrase.expected(
    "deposit, erosion, plowing, burrowing, trampling, occupation, interval or bedrock"
  )
}

// A word that can't be seen is passed over, or the real size would be taken for a part of the kind.
fn read_size_name(edit phrase: Phrase) -> Text {
  loop {
    word = phrase.word("a size, such as small")
    if not names.key(word).is_empty() { return unicode.name_key(word) }
  }
}

// Returns the size's key, and adds its name to the list.
fn read_size(edit phrase: Phrase, edit size_names: List<Text>) -> Text {
  name = read_size_name(edit phrase)
  size_names.push(name)
  names.key(name)
}

// Returns none for every size.
fn read_size_or_all(edit phrase: Phrase, edit size_names: List<Text>) -> Text? {
  if phrase.accept(every_size) { none } else { read_size(edit phrase, edit size_names) }
}

// 1850 to 1974  8 cm  leaving large
fn read_erosion(edit phrase: Phrase, edit size_names: List<Text>) -> Erosion {
  var erosion = Erosion { years: phrase.span(), thickness: phrase.length(), sizes_left: [] }
  if phrase.accept("leaving") {
    erosion.sizes_left.push(read_size(edit phrase, edit size_names))
    while not phrase.is_done() {
      erosion.sizes_left.push(read_size(edit phrase, edit size_names))
    }
  }

  erosion
}

// 800 BC to 1974  small  0 to 30 cm  2 per century  up 3 cm  down 5 cm
fn read_burrowing(edit phrase: Phrase, edit size_names: List<Text>) -> Burrowing {
  years = phrase.span()
  size = read_size_or_all(edit phrase, edit size_names)
  band = phrase.band()
  rate = phrase.rate()
  phrase.keyword("up")
  up = phrase.length()
  phrase.keyword("down")
  down = phrase.length()
  Burrowing { years, size, burrower: Burrower { band, rate, up, down } }
}

// small  0 to 4 cm
fn read_trampling(
  earlier: [Trampling],
  mentions: [Mention],
  edit phrase: Phrase,
  edit size_names: List<Text>,
) -> Trampling {
  trampling = Trampling {
    size: read_size_or_all(edit phrase, edit size_names),
    band: phrase.band(),
  }

  if earlier.first_where(other => other.shares_a_size(trampling)) is some(other) {
    name = mentions.first_where(mention => other.size == mention.size)?.name else every_size
    fail Mistake { message: "there's already a trampling line for \"{name}\"" }
  }

  trampling
}

// 800 BC to 50 BC  400 small Iron Age pottery
fn read_occupation(edit site: Site, edit phrase: Phrase) {
  occupation = Occupation { years: phrase.span(), amount: phrase.amount() }
  size_name = read_size_name(edit phrase)
  size = names.key(size_name)
  if size == every_size {
    fail Mistake { message: "a size can't be called \"{every_size}\"" }
  }

  kind = phrase.name("a kind of object, such as Roman pottery")
  if site.find_group(kind, size_name) is some(at) {
    site.groups[at].occupations.push(occupation)
  } else {
    site.groups.push(Group { kind, size, size_name, occupations: [occupation] })
  }
}

// 0 to 25 cm  Plowsoil
fn read_interval(edit site: Site, edit phrase: Phrase) {
  band = phrase.band()
  name = phrase.name("the interval's name, such as Spit 1")
  if site.find_interval(name) is not none {
    fail Mistake { message: "there's already an interval called \"{name}\"" }
  }

  if site.intervals.first_where(other => other.band.overlaps(band)) is some(other) {
    fail Mistake { message: "this interval overlaps \"{other.name}\"" }
  }

  site.intervals.push(Interval { name, band })
}
