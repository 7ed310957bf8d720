const dates = "2027-01-01T00:00:00Z 2027-01-02T05:30:00+05:30"

test "a campaign's terms are read" {
  expect parse("CAMPAIGN fizz cola 20 900 5 {dates} hi,ta *")
      is :command(:set_campaign("fizz", terms))
    and (terms.category, terms.seconds, terms.price, terms.quota) == ("cola", 20, 900, 5)
    and terms.ends - terms.starts == 24h
    and terms.languages == :only(NameList.of(["hi", "ta"]))
    and terms.regions == :all
}

test "a malformed request is told why" {
  cases: List<(Text, Rejection)> = [
    ("", :unknown),
    ("status fizz", :unknown),
    ("STATUS", :args),
    ("STATUS Fizz", :bad),
    ("BREAK hi", :args),
    ("BREAK hi north 30 0", :bad),
    ("BREAK hi north 30 10001", :bad),
    ("END 1f", :args),
    ("END 1f -1", :bad),
    ("SKIP", :args),
    ("SKIP 1f fizz pop", :args),
    ("CAMPAIGN", :args),
    ("CAMPAIGN fizz cola 20 900 5 {dates} *", :args),
    ("CAMPAIGN fizz cola 0 900 5 {dates} * *", :bad),
    ("CAMPAIGN fizz cola 601 900 5 {dates} * *", :bad),
    ("CAMPAIGN fizz cola 20 0 5 {dates} * *", :bad),
    ("CAMPAIGN fizz cola 20 99999999999999999999 5 {dates} * *", :bad),
    ("CAMPAIGN fizz cola 20 900 -1 {dates} * *", :bad),
    ("CAMPAIGN fizz cola 20 900 5 {dates} hi, *", :bad),
    ("CAMPAIGN fizz cola 20 900 5 today tomorrow * *", :bad),
    ("CAMPAIGN fizz cola 20 900 5 2027-01-01T00:00:00Z 2027-01-01T00:00:00Z * *", :bad),
  ]
  for (line, expected) in cases {
    _ = parse(line) catch reason {
      expect reason == expected
      continue
    }

    panic("accepted {line}")
  }
}

test "no line makes the parser panic" (line: List<u8>) {
  _ = parse(line) catch _ { return }
}
