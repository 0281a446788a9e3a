import ./helpers { form }

fn heard_as(said: Str, own_words: [Str]) -> Size? {
  hear(form(said), own_words.map(spelling => form(spelling)))
}

test "a word is taken for the listener's nearest" {
  expect heard_as("lumo", ["pata", "lumos"]) == 1
  expect heard_as("pada", ["pata", "pada"]) == 1
}

test "a word isn't made out if two are as near" {
  expect heard_as("para", ["pata", "pada"]) is none
  expect heard_as("pata", ["pata", "pata"]) is none
}

test "a word isn't made out if under half of it matches" {
  expect heard_as("poto", ["pata", "lumos"]) == 0
  expect heard_as("podo", ["pata", "kiriki"]) is none
  expect heard_as("pa", ["pata"]) == 0 and heard_as("pata", ["pa"]) == 0
  expect heard_as("pa", ["patak"]) is none
}

// The textbook definition.
fn plain_distance(a: [Sound], b: [Sound]) -> Int {
  if a.is_empty() or b.is_empty() { return a.size + b.size }
  if a[0] == b[0] { return plain_distance(a[1..], b[1..]) }
  1 + min(plain_distance(a[1..], b[1..]), min(plain_distance(a[1..], b), plain_distance(a, b[1..])))
}

// With few sounds and short words, ties are common.
type Letter = p | t | a
type Short = List<Letter> where 1 <= it.size <= 6

fn form_of(letters: Short) -> Form { form(letters.map(letter => letter.name).join("")) }

test "hearing agrees with a plain model" (letters: Short, others: List<Short>) {
  (said, own_words) = (form_of(letters), others.first_items(6).map(other => form_of(other)))
  var expected: Size? = none
  for at, own in own_words {
    steps = plain_distance(said, own)
    as_near = own_words.count(other => plain_distance(said, other) <= steps)
    if as_near == 1 and steps <= max(said.size, own.size) / 2 { expected = at }
  }

  expect hear(said, own_words) == expected
}
