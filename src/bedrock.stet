// Checks that a site's history has room above its bedrock.
import ./ground { Ground }
import ./site { Site, Span, Year }
import ./timeline

// What would go below the rock, and when.
pub type Clash = ground(Year) | plow(Year)

pub fn find_clash(site: Site) -> Clash? {
  if site.bedrock is none { return none }

  turns = timeline.turning_years(site)
  var ground = Ground(site)
  for at in 1..turns.size {
    stretch = Span { start: turns[at - 1], end: turns[at] }
    shift = ground.advance(stretch)
    last = shift.rock else panic("the site has bedrock")

    // The ground moves only one way in a stretch, so the soil is thinnest at one of its ends.
    (year, thinnest) = if shift.rise < 0 {
      (stretch.end, last)
    } else {
      (stretch.start, last - shift.rise)
    }

    if thinnest < 0 { return :ground(year) }
    if thinnest < timeline.deepest_plow(site, stretch.start) { return :plow(year) }
  }

  none
}
