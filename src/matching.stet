// The rules for dropping a group's objects until the dig matches the catalog's total.
import ./site { Group }
import ./tally { Tally }

const most_drops_per_find = 100

// Whether a trial drops another object. If it stops short of the finds, it has given up.
pub fn needs_more(tally: Tally, finds: Size) -> Bool {
  tally.bagged() < finds and tally.objects < most_drops_per_find * finds
}

// Returns the sum of the shares that the site file gives.
pub fn stated_percent(group: Group) -> Int {
  group.occupations.sum(occupation => if occupation.amount is :share(percent) {
    percent
  } else {
    0
  })
}

// Returns the percentage of a matched group's objects that each of its occupations drops.
pub fn shares(group: Group) -> List<F64> {
  rest = 100 - stated_percent(group)
  unknown_years = group.occupations.sum(occupation => {
    if occupation.amount == :unknown { occupation.years.length() } else { 0 }
  })

  group.occupations.map(occupation => match occupation.amount {
    :share(percent) => F64(percent)
    :unknown => F64(rest * occupation.years.length()) / F64(unknown_years)
    :count(_) => panic("a matched group with a count is refused")
  })
}
