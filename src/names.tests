test "these are the same name" {
  (first, second) = each(
    ("Kırmızı", "KIRMIZI"),
    ("seramik", "SERAMİK"),
    ("αμφορέας", "ΑΜΦΟΡΕΑΣ"),
    ("Μάιος", "ΜΑΪΟΣ"),
    ("ἀμφορεύς", "ΑΜΦΟΡΕΥΣ"),
    ("Gefäß", "GEFÄSS"),
    ("potter's", "potter’s"),
    ("Roman pots", " Ro\u{ad}man \u{200b} pots \u{200b}"),
  )
  expect key(first) == key(second)
}

test "other alphabets' accents still count, even beside Greek, and so do real spaces and hyphens" {
  (first, second) = each(
    ("pâte", "pâté"),
    ("şiş", "sis"),
    ("hija", "híja"),
    ("żelazo", "zelazo"),
    ("мой", "мои"),
    ("αé", "αe"),
    ("α", "a"),
    ("red ware", "redware"),
    ("red-ware", "redware"),
  )
  expect key(first) != key(second)
}

test "any name is the same in capitals and in small letters" (name: Text) {
  expect key(unicode.upper(name)) == key(name) and key(unicode.lower(name)) == key(name)
}
