// Sites for the tests of several modules.
import ./site { Band, Occupation, Site, SizeName, Span, Trampling }
import ./site_file
import ./timeline

// Reads a site's events, and digs it in 10 cm intervals named A, B, C and D.
pub fn site_of(events: Str) -> Site {
  site_file.parse("""
    {events}
    interval 0 to 10 cm A
    interval 10 to 20 cm B
    interval 20 to 30 cm C
    interval 30 to 40 cm D
    """)
}

// Gives a site's first group one more occupation, of no objects, that lasts as long as the history.
// That group's steps then cover every year, and are cut just where they were.
pub fn occupied_throughout(take site: Site) -> Site {
  turns = timeline.turning_years(site)
  years = Span { start: turns[0], end: turns[turns.size - 1] }
  site.groups[0].occupations.push(Occupation { years, amount: :count(0) })
  site
}

pub type Process = deposit | erosion | erosion_with_lag | plowing | burrowing | occupation

// An event for generated tests. The ranges are small, so that events often overlap.
pub data Event { process: Process, start: u8, length: u8, amount: u8 }

fn Event.line(self) -> Text {
  start = 1 + Int(@start) * 2
  years = "{start} to {start + 1 + Int(@length) * 2}"
  length = centimeters(@amount)
  match @process {
    :deposit => "deposit {years} {length}"
    :erosion => "erosion {years} {length}"
    :erosion_with_lag => "erosion {years} {length} leaving small"
    :plowing => "plowing {years} {length}"
    :burrowing => "burrowing {years} all 0 to 20 cm 2 per century up 3 cm down {length}"
    :occupation => "occupation {years} {@amount / 8} small pots"
  }
}

// The site has one group, of small pots, whatever its events are.
pub fn generated_site(events: [Event]) -> Site {
  site_of("occupation 200 to 300 20 small pots\n" + events.map(event => event.line()).join("\n"))
}

pub type Few = Int where 0 <= it <= 11

// An event of a few millimeters, so that the moment of each one matters.
pub data FineEvent { process: Process, start: Few, length: Few, amount: Few, depth: Few }

pub table Tempo | years: Int {
  quick         | 1
  steady        | 3
  slow          | 25
}

fn FineEvent.line(self, tempo: Tempo) -> Text {
  years = "{1 + @start * tempo.years} to {1 + (@start + 1 + @length) * tempo.years}"
  length = centimeters(@amount)
  match @process {
    :deposit => "deposit {years} {length}"
    :erosion => "erosion {years} {length}"
    :erosion_with_lag => "erosion {years} {length} leaving small"
    :plowing => "plowing {years} {length}"
    :burrowing => {
      band = "{centimeters(@depth % 3)} to {centimeters(@depth + 1)}"
      "burrowing {years} all {band} {75 / tempo.years} per century up 0.2 cm down {length}"
    }
    :occupation => "occupation {years} {@amount} large coins"
  }
}

// Trampling to a few millimeters, so that it can end within a fine plow's depth or below it.
pub data FineTrampling { top: Few, spread: Few }

pub fn FineTrampling.added_to(self, site: Site) -> Site {
  band = Band { top: @top, bottom: @top + 1 + @spread }
  Site { ..site, tramplings: [Trampling { size: SizeName("small"), band }] }
}

pub type Idle =
  | empty_deposit
  | empty_erosion
  | empty_plowing
  | erosion_that_is_made_good
  | burrowing_at_no_rate
  | burrowing_in_place
  | burrowing_of_another_size
  | occupation_of_another_kind

// A line that does nothing to small pots. Its years needn't line up with any event's.
pub data IdleLine { idle: Idle, start: u8, length: u8, depth: Few }

fn IdleLine.line(self, tempo: Tempo) -> Text {
  start = 1 + Int(@start) % (12 * tempo.years)
  years = "{start} to {start + 1 + Int(@length) % (12 * tempo.years)}"
  band = "{centimeters(@depth % 3)} to {centimeters(@depth + 1)}"
  rate = "{75 / tempo.years} per century"
  match @idle {
    :empty_deposit => "deposit {years} 0 cm"
    :empty_erosion => "erosion {years} 0 cm"
    :empty_plowing => "plowing {years} 0 cm"
    :erosion_that_is_made_good => {
      "erosion {years} 1 cm leaving small\nerosion {years} 1 cm\ndeposit {years} 2 cm"
    }
    :burrowing_at_no_rate => "burrowing {years} all {band} 0 per century up 1 cm down 1 cm"
    :burrowing_in_place => "burrowing {years} small {band} {rate} up 0 cm down 0 cm"
    :burrowing_of_another_size => {
      "burrowing {years} tiny {band} {rate} up 1 cm down 1 cm\noccupation {years} 1 tiny pots"
    }
    :occupation_of_another_kind => "occupation {years} 5 small beads"
  }
}

// The site's first group is small pots, with one occupation.
pub fn fine_site(events: [FineEvent], tempo: Tempo, idle_lines: [IdleLine] = []) -> Site {
  lines =
    (events.map(event => event.line(tempo)) + idle_lines.map(idle => idle.line(tempo))).join("\n")
  site_of("occupation {1 + 2 * tempo.years} to {1 + 7 * tempo.years} 1 small pots\n{lines}")
}

fn centimeters(millimeters: Int) -> Text { "{millimeters / 10}.{millimeters % 10} cm" }
