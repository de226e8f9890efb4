// Reads the words of one line of a site file, from left to right.
import unicode
import ./site { Amount, Band, Count, Rate, Share, Span, Year }
import ./soil { Length }

pub data Mistake { message: Text }

pub type Phrase { words: List<Text>, at: Size }

type Centimeters = Decimal(1)

pub fn Phrase.new(line: Str) -> Phrase {
  var words = List<Text>()
  for word in unicode.words(line) {
    if starts_comment(word, is_first: words.is_empty()) { break }
    words.push(word)
  }

  Phrase { words, at: 0 }
}

// A # before a digit is left alone, so that "Spit #3" can be a name, unless it begins the line.
fn starts_comment(word: Str, is_first: Bool) -> Bool {
  word.starts_with("#") and (is_first or word.get(1) is not some('0'..='9'))
}

pub fn Phrase.is_done(self) -> Bool { @at >= @words.size }

// Describes the next word as a mistake.
pub fn Phrase.expected(self, what: Str) -> Mistake {
  found = if @words.get(@at) is some(word) { "found \"{word}\"" } else { "the line ends" }
  Mistake { message: "expected {what}, but {found}" }
}

// Takes the next word if it's this one, in any case.
pub fn Phrase.accept(edit self, word: Str) -> Bool {
  is_next = @words.get(@at) is some(next) and next.equals_no_case_ascii(word)
  if is_next { @at += 1 }
  is_next
}

pub fn Phrase.keyword(edit self, word: Str) {
  if not @accept(word) { fail @expected("\"{word}\"") }
}

pub fn Phrase.finish(self) {
  if not @is_done() { fail @expected("the end of the line") }
}

fn Phrase.value<T: Owned>(edit self, what: Str, parse: fn(Str) -> T?) -> T {
  word = @words.get(@at) else fail @expected(what)
  value = parse(word) else fail @expected(what)
  @at += 1
  value
}

pub fn Phrase.word(edit self, what: Str) -> Text { @value<Text>(what, word => word) }

// Takes the rest of the line as one name.
pub fn Phrase.name(edit self, what: Str) -> Text {
  var name = @word(what)
  while not @is_done() { name.add(" {@word(what)}") }
  name
}

// Reads "300", "75%" or "some".
pub fn Phrase.amount(edit self) -> Amount {
  if @accept("some") { return :unknown }
  @value<Amount>(`a count from 0 to a billion, a whole share from 1% to 100% or "some"`, word => {
    if word.strip_suffix("%") is some(digits) { return :share(try Share.of(try digits.to_int())) }
    :count(try Count.of(try word.to_int()))
  })
}

// Reads "0.5 per century".
pub fn Phrase.rate(edit self) -> Rate {
  rate = @value("a rate from 0 to a million", word => Rate.of(try word.to_float()))
  @keyword("per")
  @keyword("century")
  rate
}

// Reads "800 BC", "AD 43", "43 CE" or "1250".
fn Phrase.year(edit self) -> Year {
  has_prefix = @accept("AD")
  number = @value("a year, such as 1250 or 800 BC", word => {
    year = try word.to_int()
    if year >= 1 { Year.of(year) } else { none }
  })

  if has_prefix or @accept("AD") or @accept("CE") { return number }
  if @accept("BC") or @accept("BCE") { 1 - number } else { number }
}

// Reads "800 BC to 43".
pub fn Phrase.span(edit self) -> Span {
  start = @year()
  @keyword("to")
  end = @year()
  if end <= start {
    fail Mistake { message: "the second year must be later than the first" }
  }

  Span { start, end }
}

fn Phrase.millimeters(edit self) -> Length {
  @value("a length from 0 to 100000 cm, with at most one decimal", word => {
    Length.of((try Centimeters.read(word)).units)
  })
}

// Reads "2.5 cm".
pub fn Phrase.length(edit self) -> Length {
  length = @millimeters()
  @keyword("cm")
  length
}

// Reads "0 to 30 cm".
pub fn Phrase.band(edit self) -> Band {
  top = @millimeters()
  _ = @accept("cm")
  @keyword("to")
  bottom = @length()
  if bottom <= top {
    fail Mistake { message: "the second depth must be deeper than the first" }
  }

  Band { top, bottom }
}
