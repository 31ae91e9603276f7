import tzdata

type Position = Int where 0 <= it <= 1_000

test "any piece of any zone's name suggests just the places where it begins a word" (
  nth: Position,
  start: Position,
  length: Position,
  is_shouted: Bool,
) {
  names = tzdata.names()
  name = names[nth % names.size]
  rest = name.bytes[start % name.size..].utf8_lossy()
  piece = rest.first_bytes(length).lower_ascii()
  typed = if is_shouted { piece.upper_ascii() } else { piece }
  expected = names.filter(it => should_suggest(it, piece))
  expect zones_matching(names, typed) == expected[..min(8, expected.size)]
}

fn should_suggest(name: Str, piece: Str) -> Bool {
  areas = "Africa America Antarctica Arctic Asia Atlantic Australia Europe Indian Pacific"
  if name != "UTC" and not areas.words().list().any(it => name.starts_with("{it}/")) {
    return false
  }

  for i in 0..name.size {
    begins_word = i == 0 or name[i - 1] is '/' | '_' | '-'
    if begins_word and name.bytes[i..].lower_ascii().starts_with(piece) { return true }
  }

  false
}
