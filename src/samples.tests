// Sites for the tests of several modules.
import ./site { Site }
import ./site_file

// Reads a site's events, and digs it in 10 cm intervals named A, B, C and D.
pub fn site_of(events: Str) -> Site {
  site_file.parse("""
    {events}
    interval 0 to 10 cm A
    interval 10 to 20 cm B
    interval 20 to 30 cm C
    interval 30 to 40 cm D
    """)
}

pub type Process = deposit | erosion | erosion_with_lag | plowing | burrowing | occupation

// An event for generated tests. The ranges are small, so that events often overlap.
pub data Event { process: Process, start: u8, length: u8, amount: u8 }

fn Event.line(self) -> Text {
  start = 1 + Int(@start) * 2
  years = "{start} to {start + 1 + Int(@length) * 2}"
  length = "{@amount / 10}.{@amount % 10} cm"
  match @process {
    :deposit => "deposit {years} {length}"
    :erosion => "erosion {years} {length}"
    :erosion_with_lag => "erosion {years} {length} leaving small"
    :plowing => "plowing {years} {length}"
    :burrowing => "burrowing {years} all 0 to 20 cm 2 per century up 3 cm down {length}"
    :occupation => "occupation {years} {@amount / 8} small pots"
  }
}

// The site has one group, of small pots, whatever its events are.
pub fn generated_site(events: [Event]) -> Site {
  site_of("occupation 200 to 300 20 small pots\n" + events.map(event => event.line()).join("\n"))
}
