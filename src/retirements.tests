import unicode

// Returns, for each place where the team gives a name, whether it's accepted there.
fn verdicts_on(name: Str) -> List<Bool> {
  plain = `{"call":"a"}`
  [json.object().put("call", name), json.object().put("call", "a").put("field", name)].flat_map(
    named => {
      feature = Text(named.finish())
      correction = json.try_decode<Correction>(`{"replacement":` + feature + "}")
      new_list = json.try_decode<Correction>(`{"alternatives":[` + feature + "]}")
      [
        is_accepted(feature, plain, plain),
        is_accepted(plain, feature, plain),
        is_accepted(plain, plain, feature),
        correction is not none,
        new_list is not none,
      ]
    }
  )
}

fn is_accepted(feature: Str, replacement: Str, alternative: Str) -> Bool {
  body = `{"retires_on":"2027-09-01","feature":`
    + feature
    + `,"replacement":`
    + replacement
    + `,"alternatives":[`
    + alternative
    + "]}"
  json.try_decode<NewRetirement>(body) is not none
}

test "no name may hold a control character, a format mark or any space but the plain one" {
  for code in u32(0)..=0x10ffff {
    char = Char.of(code) else continue
    is_hidden = unicode.category(char) is :control | :format | :space_separator | :line_separator
      | :paragraph_separator
    if not is_hidden or char == ' ' { continue }
    for name in ["{char}ab", "a{char}b", "ab{char}"] { expect not verdicts_on(name).has(true) }
  }
}

// These are letters and marks, but they show as nothing.
test "no name may hold a filler or a variation selector" {
  expect not verdicts_on(each("a\u{3164}", "a\u{fe0f}", "a\u{34f}")).has(true)
}

test "a name may hold whatever can be seen, and plain spaces inside it" {
  for code in u8('!')..='~' { expect not verdicts_on("a {Char(code)}").has(false) }
  for name in ["reçus", "e\u{301}", "金額", "сумма", "€", "💳"] {
    expect not verdicts_on(name).has(false)
  }
}
