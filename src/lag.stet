// Works out when erosion leaves objects of one size behind, as a lag on the surface.
import big { Integer }
import ./ground { common_multiple, gain_changes, lists_changes }
import ./height { Change, gain, is_even, is_exact, product_of_lengths }
import ./site { Site, SizeName, Span, Year }

// Whether the erosions that leave this size together remove more soil in this year than the others.
pub spec fn is_left(site: Site, size: SizeName, year: Int) -> Bool {
  gain(sides(site, size), product_of_lengths(sides(site, size)), year) > 0
}

// An erosion's soil counts for the size if it leaves it, and otherwise against.
spec fn sides(site: Site, size: SizeName) -> [Change] {
  site.erosions.map(each => Change {
    years: each.years,
    thickness: if each.leaves(size) { each.thickness } else { -each.thickness },
  })
}

pub proof fn lasts(site: Site, size: SizeName, years: Span, year: Int) {
  require site.is_steady(years), years.has(year)
  claim is_left(site, size, year) == is_left(site, size, years.start)

  all = sides(site, size)
  unit = product_of_lengths(all)
  prove every change in all {
    site.turns_in(change.years.start) and site.turns_in(change.years.end)
  }

  prove every change in all {
    change.during(unit, year) == change.during(unit, years.start)
  }
}

// A size that every erosion leaves is left whenever the ground can fall.
pub proof fn is_left_if_unopposed(site: Site, size: SizeName, year: Int) {
  require site.erosions.all(each => not each.years.has(year) or each.leaves(size))
  claim is_left(site, size, year) or height.deposit_keeps_up(site, year)

  all = sides(site, size)
  unit = product_of_lengths(all)
  height.product_is_exact(all)
  prove every change in all { change.during(unit, year) >= 0 }
  if site.erosions.find_where(each => each.years.has(year) and each.thickness > 0) is some(at) {
    // Nothing counts against the size, so one erosion that removes any soil is enough.
    prove all[at].during(unit, year) > 0
  } else {
    prove every change in height.changes(site) {
      change.during(product_of_lengths(height.changes(site)), year) >= 0
    }
  }
}

// How much more soil is removed in a year by the erosions that leave a size than by the others.
// Like the ground, it's counted in units so small that nothing is rounded, or a tie could go either
// way.
pub type Lag {
  millimeter: Integer,
  lead_changes: Map<Int, Integer>,  // By the year in which they take effect.
  lead: Integer,
}

// Whether this is the size's lag as the year begins.
pub spec fn Lag.is_at(self, site: Site, size: SizeName, year: Int) -> Bool {
  unit = @millimeter.value()
  all = sides(site, size)
  is_exact(all, unit)
    and lists_changes(@lead_changes, all, unit)
    and @lead.value() == gain(all, unit, year - 1)
}

// Returns the lag before any event.
pub fn Lag.new(site: Site, size: SizeName) -> Lag {
  claim every year: Year {
    if site.erosions.all(erosion => year <= erosion.years.start) { result.is_at(site, size, year) }
  }

  events = site.erosions.map(each => {
    leaves_size = each.sizes_left.any(left => left.key == size.key)
    Change {
      years: each.years,
      thickness: if leaves_size { each.thickness } else { -each.thickness },
    }
  })

  millimeter = common_multiple(events)
  Lag { millimeter, lead_changes: gain_changes(events, millimeter), lead: Integer.from_int(0) }
}

// Goes through the next years of the history, and returns whether the size is left in them. No
// event may start or end inside them.
pub fn Lag.advance(edit self, years: Span) -> Bool {
  claim every site: Site, size: SizeName {
    if (old self).is_at(site, size, years.start) and site.is_steady(years) {
      @is_at(site, size, years.end) and result == is_left(site, size, years.start)
    }
  }

  if @lead_changes.get(years.start) is some(change) { @lead = @lead.add(change) }
  prove every site: Site, size: SizeName {
    if (old self).is_at(site, size, years.start) and site.is_steady(years) {
      @is_at(site, size, years.end) and (@lead.value() > 0) == is_left(site, size, years.start)
    }
  } by {
    all = sides(site, size)
    prove every change in all {
      site.turns_in(change.years.start) and site.turns_in(change.years.end)
    }

    height.soil_builds_evenly(all, @millimeter.value(), years)
    height.sign_in_any_unit(all, @millimeter.value(), years.start)
  }

  @lead.sign() > 0
}
