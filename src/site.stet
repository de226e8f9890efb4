// A soil column's history, and how it was dug.
import unicode
import ./names
import ./soil { Length }

// 1 BC is year 0. These ranges are far wider than any site needs, and keep sums from overflowing.
pub type Year = Int where -10_000_000 <= it <= 10_000_000
pub type Count = Int where 0 <= it <= 1_000_000_000
pub type Share = Int where 1 <= it <= 100  // A percentage of the objects that a group drops.
pub type Rate = F64 where 0.0 <= it <= 1_000_000.0  // Moves per object per century.

// From the beginning of `start` to the beginning of `end`.
pub data Span { start: Year, end: Year } where start < end

pub fn Span.has(self, year: Int) -> Bool {
  // A span stops as its second year begins.
  claim result == (year >= @start and year <= @end - 1)

  @start <= year < @end
}

pub fn Span.length(self) -> Int {
  claim @start + result == @end

  @end - @start
}

pub spec fn Span.starts_or_ends_in(self, year: Int) -> Bool { year == @start or year == @end }

// A range of depths, which includes its top and not its bottom.
pub data Band { top: Length, bottom: Length } where top < bottom

pub fn Band.has(self, depth: Int) -> Bool { @top <= depth < @bottom }

// The deepest that a find can lie in an interval. One whose bottom is the rock holds that depth
// too.
pub fn Band.deepest_dug(self, bedrock: Length?) -> Int {
  if bedrock == @bottom { @bottom } else { @bottom - 1 }
}

pub fn Band.overlaps(self, other: Band) -> Bool { @top < other.bottom and other.top < @bottom }

// A size of object, such as "small". Sizes are compared by `key`, and printed by `spelling`.
pub data SizeName { key: Text, spelling: Text }

pub fn SizeName.new(word: Str) -> SizeName {
  // Despite its name, `name_key` only serves to put the word in small letters. It keeps the accents
  // that a reader expects, some of which `names.key` drops.
  spelling = unicode.name_key(word)
  SizeName { key: names.key(spelling), spelling }
}

// How much an occupation drops. `unknown` is the site file's "some".
pub type Amount = count(Count) | share(Share) | unknown

pub data Deposit { years: Span, thickness: Length }
pub data Erosion { years: Span, thickness: Length, sizes_left: List<SizeName> }
pub data Plowing { years: Span, reach: Length }
pub data Occupation { years: Span, amount: Amount }
pub data Interval { name: Text, band: Band }

pub spec fn Erosion.leaves(self, size: SizeName) -> Bool {
  any left in @sizes_left { left.key == size.key }
}

// How one kind of animal moves the objects that lie in `band`.
pub data Burrower { band: Band, rate: Rate, up: Length, down: Length }

// With no size, it moves objects of every size.
pub data Burrowing { years: Span, size: SizeName?, burrower: Burrower }

// The depths that objects are trodden to as they're dropped. With no size, it covers every size.
pub data Trampling { size: SizeName?, band: Band }

pub spec fn Trampling.covers(self, size: SizeName) -> Bool {
  @size is none or @size?.key == size.key
}

pub fn Trampling.shares_a_size(self, other: Trampling) -> Bool {
  @size is none or other.size is none or @size?.key == other.size?.key
}

// The objects that a catalog can't tell apart. Its names are spelled as in its first occupation.
pub data Group { kind: Text, size: SizeName, occupations: List<Occupation> }

// Whether the catalog settles how many are dropped.
pub fn Group.is_matched(self) -> Bool {
  @occupations.any(occupation => occupation.amount is not :count(_))
}

// None of the group's objects exists before this year.
pub fn Group.first_year(self) -> Year {
  claim @occupations.all(occupation => result <= occupation.years.start)

  @occupations.map(occupation => occupation.years.start).min() else panic("an occupation made it")
}

pub data Site {
  deposits: List<Deposit> = [],
  erosions: List<Erosion> = [],
  plowings: List<Plowing> = [],
  burrowings: List<Burrowing> = [],
  tramplings: List<Trampling> = [],
  groups: List<Group> = [],
  intervals: List<Interval> = [],  // From the top down.
  bedrock: Length? = none,         // Its depth below the final ground.
}

// Whether any event starts or ends as this year begins.
pub spec fn Site.turns_in(self, year: Int) -> Bool {
  @deposits.any(deposit => deposit.years.starts_or_ends_in(year))
    or @erosions.any(erosion => erosion.years.starts_or_ends_in(year))
    or @plowings.any(plowing => plowing.years.starts_or_ends_in(year))
    or @burrowings.any(burrowing => burrowing.years.starts_or_ends_in(year))
    or @groups.any(group => group.occupations.any(each => each.years.starts_or_ends_in(year)))
}

// Whether no event starts or ends inside these years.
pub spec fn Site.is_steady(self, years: Span) -> Bool {
  every year in years.start + 1..years.end { not @turns_in(year) }
}

// Returns none if objects of this size are left on the surface.
pub fn Site.trampling_of(self, size: SizeName) -> Band? {
  @tramplings.first_where(each => each.size is none or each.size?.key == size.key)?.band
}

pub fn Site.find_group(self, kind: Str, size: Str) -> Int? {
  (kind_key, size_key) = (names.key(kind), names.key(size))
  @groups.find_where(group => group.size.key == size_key and names.key(group.kind) == kind_key)
}

pub fn Site.find_interval(self, name: Str) -> Int? {
  key = names.key(name)
  @intervals.find_where(interval => names.key(interval.name) == key)
}
