fn span(text: Str) -> Span {
  var phrase = Phrase(text)
  phrase.span()
}

expect span("1100 to 1350") == Span { start: 1100, end: 1350 }
expect span("800 BC to AD 43") == Span { start: -799, end: 43 }
expect span("1 bce to 1 CE") == Span { start: 0, end: 1 }  // The calendar has no year 0.

expect span("800 to 50 BC") fails Mistake {
  message: "the second year must be later than the first",
}

expect span("1348 to 1348") fails Mistake { .. }
expect span("0 to 100") fails Mistake { .. }
expect span("-800 to 100") fails Mistake { .. }
expect span("10000001 BC to 100") fails Mistake { .. }
expect span("1100") fails Mistake { message: `expected "to", but the line ends` }

fn band(text: Str) -> Band {
  var phrase = Phrase(text)
  phrase.band()
}

expect band("0 to 2.5 cm") == Band { top: 0, bottom: 25 }
expect band("10 cm to 100000 cm") == Band { top: 100, bottom: 1_000_000 }
expect band("0 to 2 m") fails Mistake { message: `expected "cm", but found "m"` }
expect band("0 to 2.55 cm") fails Mistake { .. }
expect band("-1 to 2 cm") fails Mistake { .. }
expect band("5 to 5 cm") fails Mistake { .. }

fn amount(text: Str) -> Amount {
  var phrase = Phrase(text)
  phrase.amount()
}

expect amount("0") == :count(0)
expect amount("1%") == :share(1)
expect amount("100%") == :share(100)
expect amount("Some") == :unknown

test "a share is a whole percentage in range" {
  expect amount(each("0%", "101%", "-5%", "12.5%", "%", "5%%", "some%")) fails Mistake { .. }
}

fn rate(text: Str) -> F64 {
  var phrase = Phrase(text)
  phrase.rate()
}

expect rate("0.25 per century") == 0.25
expect rate("2 per year") fails Mistake { .. }

test "a rate is a number in range" {
  expect rate("{each("-1", "nan", "inf", "1e7")} per century") fails Mistake { .. }
}

test "comments are left out, but a name may have a #" {
  expect Phrase("  #deposit 1 to 2").is_done()
  var phrase = Phrase("Spit \t #3  # sieved")
  expect phrase.name("a name") == "Spit #3"
}
