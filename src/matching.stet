// The rules for dropping a group's objects until the dig matches the catalog's total.
import ./site { Group }
import ./tally { Tally }

const most_drops_per_find = 100

// Whether a trial drops another object. If it stops short of the finds, it has given up.
pub fn needs_more(tally: Tally, finds: Size) -> Bool {
  tally.bagged() < finds and tally.objects < most_drops_per_find * finds
}

// Returns the odds that an object comes from each of a matched group's occupations.
pub fn weights(group: Group) -> List<F64> {
  group.occupations.map(occupation => F64(occupation.years.length()))
}
