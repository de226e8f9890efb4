// Sites and catalogs that several of the scenes share.

// Nothing mixes here, so every trial is the same.
pub const still_site = """
  occupation 1 to 101 8 small Roman pots
  deposit 1 to 101 12.5 cm
  deposit 101 to 1201 20 cm
  occupation 1201 to 1301 3 small Glazed pots
  interval 0 to 20 cm Top
  interval 20 to 32.5 cm Base
  """

pub const still_finds = """
  interval,kind,size,count
  Base,Roman pots,small,8
  Top,Glazed pots,small,2
  Base,Glazed pots,small,1
  """

// Each glazed pot then has one chance in five of reaching the base, so 49% of trials have one
// there.
pub const plowed_site = "{still_site}\nplowing 1301 to 1302 25 cm"

pub type Interval = top | base
pub type Kind = roman | glazed
pub type BagCount = Int where 0 <= it <= 4

// A catalog row for either of those sites.
pub data Bag { interval: Interval, kind: Kind, count: BagCount }

pub fn Bag.row(self) -> Text { "{@interval.name},{@kind.name} pots,small,{@count}" }

pub const shallow_site = """
  occupation 100 to 200 10 small pots
  deposit 200 to 300 5 cm
  interval 0 to 10 cm A
  interval 10 to 20 cm B
  """

pub const two_layer_site = """
  occupation 100 to 200 100 small pots
  deposit 100 to 200 10 cm
  interval 0 to 10 cm A
  interval 10 to 20 cm B
  """
