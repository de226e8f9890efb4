// Works out when erosion leaves objects of one size behind, as a lag on the surface.
import ./height { Change, gain, product_of_lengths }
import ./site { Site }

// Whether the erosions that leave this size together remove more soil in this year than the others.
pub spec fn is_left(site: Site, size: Str, year: Int) -> Bool {
  gain(sides(site, size), product_of_lengths(sides(site, size)), year) > 0
}

// An erosion's soil counts for the size if it leaves it, and otherwise against.
spec fn sides(site: Site, size: Str) -> [Change] {
  site.erosions.map(each => Change {
    years: each.years,
    thickness: if each.sizes_left.has(size) { each.thickness } else { -each.thickness },
  })
}
