// Reads a site file, which has one event, dug interval or bedrock on each line, in any order.
import ./bedrock
import ./matching
import ./phrase { Mistake, Phrase }
import ./problem { Problem }
import ./site {
  Burrower, Burrowing, Deposit, Erosion, Group, Interval, Occupation, Plowing, Site, SizeName,
  Trampling,
}

type Keyword = deposit | erosion | plowing | burrowing | trampling | occupation | interval | bedrock

const every_size = "all"

// A size that a line expects an occupation to have.
data Mention { line: Int, size: SizeName }

// What's been read of a site file so far.
type Reader {
  site: Site = Site {},
  line: Int = 0,
  first_mentions: Map<Text, Mention> = Map(),  // By the size's key.
}

pub fn parse(text: Str) -> Site {
  // No depth is in two intervals, so there's never a choice of where to bag a find.
  claim if succeeds { are_apart(result.intervals) }
  claim if succeeds { is_above_bedrock(result) }
  claim if succeeds { cover_no_size_twice(result.tramplings) }
  claim if succeeds { result.groups.all(group => amounts_agree(group.occupations)) }

  var reader = Reader {}
  for line in lines(text.trim_prefix("\u{feff}")) {
    reader.read_line(line) catch mistake {
      fail Problem { line: reader.line, message: mistake.message }
    }
  }

  var site = take reader.site
  if site.groups.is_empty() {
    fail Problem { line: none, message: "there's no occupation" }
  }

  if site.intervals.is_empty() { fail Problem { line: none, message: "there's no interval" } }

  // A misspelled size would quietly turn mixing off, and make ordinary finds look odd.
  for _, mention in reader.first_mentions {
    if not site.groups.any(group => group.size.key == mention.size.key) {
      fail Problem {
        line: mention.line,
        message: "no occupation has objects of size \"{mention.size.spelling}\"",
      }
    }
  }

  for group in site.groups {
    check_amounts(group) catch mistake {
      fail Problem { line: none, message: "{group.kind}, {group.size.spelling}: {mistake.message}" }
    }
  }

  site.intervals.sort_by(interval => interval.band.top)
  check_bedrock(site)
  site
}

// Either all have counts, or none does and the shares make just 100% with no "some", or less with
// one.
spec fn amounts_agree(occupations: [Occupation]) -> Bool {
  percent = occupations.sum(each => if each.amount is :share(share) { share } else { 0 })
  has_some = occupations.any(each => each.amount == :unknown)
  occupations.all(each => each.amount is :count(_))
    or (occupations.all(each => each.amount is not :count(_))
      and if has_some { percent < 100 } else { percent == 100 })
}

fn check_amounts(group: Group) {
  claim succeeds == amounts_agree(group.occupations)

  if not group.is_matched() { return }
  if group.occupations.any(occupation => occupation.amount is :count(_)) {
    fail Mistake { message: `it can't have a count beside "some" or shares, which must make 100%` }
  }

  stated = matching.stated_percent(group)
  if group.occupations.any(occupation => occupation.amount == :unknown) {
    if stated >= 100 {
      fail Mistake { message: "its shares make {stated}%, but must be under 100% beside \"some\"" }
    }
  } else if stated != 100 {
    fail Mistake { message: "its shares make {stated}%, but must make 100%" }
  }
}

spec fn is_above_bedrock(site: Site) -> Bool {
  bedrock.fits(site)
    and if site.bedrock is some(rock) {
      site.intervals.all(interval => interval.band.bottom <= rock)
    }
}

fn check_bedrock(site: Site) {
  claim succeeds == is_above_bedrock(site)

  rock = site.bedrock else return
  if site.intervals.first_where(interval => interval.band.bottom > rock) is some(interval) {
    fail Problem { line: none, message: "the interval \"{interval.name}\" goes below the bedrock" }
  }

  clash = bedrock.find_clash(site) else return
  message = match clash {
    :ground(year) => "the ground is below the bedrock in {date(year)}"
    :plow(year) => "the plow is deeper than the soil over the bedrock in {date(year)}"
  }

  fail Problem { line: none, message }
}

fn date(year: Int) -> Text {
  if year >= 1 { "AD {year}" } else { "{1 - year} BC" }
}

// LF, CR LF and a lone CR each end one line.
fn lines(text: Str) -> List<Str> { text.lines().flat_map(line => line.split('\r').list()) }

spec fn are_apart(intervals: [Interval]) -> Bool {
  every a, first in intervals {
    every b, second in intervals {
      a == b or first.band.bottom <= second.band.top or second.band.bottom <= first.band.top
    }
  }
}

spec fn cover_no_size_twice(tramplings: [Trampling]) -> Bool {
  every a, first in tramplings {
    every b, second in tramplings {
      a == b or every size: SizeName { not (first.covers(size) and second.covers(size)) }
    }
  }
}

fn Reader.read_line(edit self, text: Str) {
  claim if are_apart(old @site.intervals) { are_apart(@site.intervals) }
  claim if cover_no_size_twice(old @site.tramplings) { cover_no_size_twice(@site.tramplings) }

  @line += 1
  var phrase = Phrase(text)
  if phrase.is_done() { return }
  match read_keyword(edit phrase) {
    :deposit => @site.deposits.push(Deposit { years: phrase.span(), thickness: phrase.length() })
    :plowing => @site.plowings.push(Plowing { years: phrase.span(), reach: phrase.length() })
    :erosion => @read_erosion(edit phrase)
    :burrowing => @read_burrowing(edit phrase)
    :trampling => @read_trampling(edit phrase)
    :occupation => @read_occupation(edit phrase)
    :interval => @read_interval(edit phrase)
    :bedrock => {
      if @site.bedrock is not none { fail Mistake { message: "there's already a bedrock line" } }
      @site.bedrock = phrase.length()
    }
  }

  phrase.finish()
}

fn read_keyword(edit phrase: Phrase) -> Keyword {
  for keyword in Keyword.all {
    if phrase.accept(keyword.name) { return keyword }
  }

  fail phrase.expected(
    "deposit, erosion, plowing, burrowing, trampling, occupation, interval or bedrock"
  )
}

// A word that can't be seen is passed over, or the real size would be taken for a part of the kind.
fn read_size(edit phrase: Phrase) -> SizeName {
  loop {
    size = SizeName(phrase.word("a size, such as small"))
    if not size.key.is_empty() { return size }
  }
}

// Reads a size that an occupation has to have, and returns it as it was first mentioned.
fn Reader.read_mention(edit self, edit phrase: Phrase) -> SizeName {
  size = read_size(edit phrase)
  @first_mentions.get_or_insert(size.key, Mention { line: @line, size }).size
}

// Returns none for every size.
fn Reader.read_mention_or_all(edit self, edit phrase: Phrase) -> SizeName? {
  if phrase.accept(every_size) { none } else { @read_mention(edit phrase) }
}

// 1850 to 1974  8 cm  leaving large
fn Reader.read_erosion(edit self, edit phrase: Phrase) {
  var erosion = Erosion { years: phrase.span(), thickness: phrase.length(), sizes_left: [] }
  if phrase.accept("leaving") {
    erosion.sizes_left.push(@read_mention(edit phrase))
    while not phrase.is_done() { erosion.sizes_left.push(@read_mention(edit phrase)) }
  }

  @site.erosions.push(erosion)
}

// 800 BC to 1974  small  0 to 30 cm  2 per century  up 3 cm  down 5 cm
fn Reader.read_burrowing(edit self, edit phrase: Phrase) {
  years = phrase.span()
  size = @read_mention_or_all(edit phrase)
  band = phrase.band()
  rate = phrase.rate()
  phrase.keyword("up")
  up = phrase.length()
  phrase.keyword("down")
  down = phrase.length()
  @site.burrowings.push(Burrowing { years, size, burrower: Burrower { band, rate, up, down } })
}

// small  0 to 4 cm
fn Reader.read_trampling(edit self, edit phrase: Phrase) {
  trampling = Trampling { size: @read_mention_or_all(edit phrase), band: phrase.band() }
  if @site.tramplings.first_where(other => other.shares_a_size(trampling)) is some(other) {
    covered = other.size?.spelling else every_size
    fail Mistake { message: "there's already a trampling line for \"{covered}\"" }
  }

  @site.tramplings.push(trampling)
}

// 800 BC to 50 BC  400 small Iron Age pottery
fn Reader.read_occupation(edit self, edit phrase: Phrase) {
  occupation = Occupation { years: phrase.span(), amount: phrase.amount() }
  size = read_size(edit phrase)
  if size.key == every_size {
    fail Mistake { message: "a size can't be called \"{every_size}\"" }
  }

  kind = phrase.name("a kind of object, such as Roman pottery")
  if @site.find_group(kind, size.spelling) is some(at) {
    @site.groups[at].occupations.push(occupation)
  } else {
    @site.groups.push(Group { kind, size, occupations: [occupation] })
  }
}

// 0 to 25 cm  Plowsoil
fn Reader.read_interval(edit self, edit phrase: Phrase) {
  band = phrase.band()
  name = phrase.name("the interval's name, such as Spit 1")
  if @site.find_interval(name) is not none {
    fail Mistake { message: "there's already an interval called \"{name}\"" }
  }

  if @site.intervals.first_where(other => other.band.overlaps(band)) is some(other) {
    fail Mistake { message: "this interval overlaps \"{other.name}\"" }
  }

  @site.intervals.push(Interval { name, band })
}
