import ./model { height_in }
import ./samples { FineEvent, Tempo, fine_site }

test "the rock may be just as shallow as the ground and the plow allow in every year" (
  events: List<FineEvent>,
  tempo: Tempo,
) {
  site = fine_site(events, tempo)
  last_year = 25 * tempo.years
  var lowest = 0
  for year in 0..last_year {
    reaches = site.plowings.filter(each => each.years.has(year)).map(each => each.reach)
    lower = min(height_in(year, site), height_in(year + 1, site))
    lowest = min(lowest, lower - (reaches.max() else 0))
  }

  needed = height_in(last_year, site) - lowest
  expect find_clash(Site { ..site, bedrock: needed }) is none
  if needed > 0 {
    expect find_clash(Site { ..site, bedrock: needed - 1 }) is not none
  }
}
