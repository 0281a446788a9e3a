// What a teacher supplies to make a city, and the checks on it.
import error
import json { Json }
import unicode
import ./city { City, Contact, Place, Word }
import ./goals
import ./sounds

pub type Name = Text
  where not unicode.trim(it).is_empty() and it.char_count() <= 80, "must have 1 to 80 characters"

pub type Spelling = Text
  where sounds.read_form(it) is some(form) and 1 <= form.size <= 20,
    "must be 1 to 20 of the letters in GET /sounds"

pub data WordEntry is Json { meaning: Name, form: Spelling }
pub data ContactEntry is Json { between: (Text, Text), amount: Contact }

pub type WordList = List<WordEntry> where 1 <= it.size <= 250, "must have 1 to 250 words"
pub type Names = List<Name> where 2 <= it.size <= 20, "must have 2 to 20 names"

pub fn build_city(words: WordList, names: Names, contacts: [ContactEntry]) -> City {
  if first_repeat(words.map(word => word.meaning)) is some(at) {
    fail error.with_field(error.bad_request("is listed twice"), "words[{at}].meaning")
  }

  if first_repeat(names) is some(at) {
    fail error.with_field(error.bad_request("is listed twice"), "neighborhoods[{at}]")
  }

  vocabulary = words.map(word => Word {
    meaning: word.meaning,
    original: sounds.read_form(word.form) else panic("a Spelling can be read"),
  })

  City(vocabulary, names, contact_table(names, contacts))
}

// `count` words sound the same as another, where `most` may. Two of them have these `meanings`.
pub data TooAlike { count: Size, most: Size, meanings: (Text, Text) }

// At most a fifth of a new game's words may sound the same as another.
pub fn check_alikes(words: [Word]) {
  claim succeeds == goals.can_be_understood(words)

  var alike = List<Word>()
  for at, word in words {
    invariant at - alike.size == words[..at].count(done => goals.is_unique(done, words))

    if words.count(other => other.original == word.original) > 1 { alike.push(word) }
  }

  most = words.size / 5
  if alike.size <= most { return }

  twins = alike.filter(word => word.original == alike[0].original)
  fail TooAlike { count: alike.size, most, meanings: (twins[0].meaning, twins[1].meaning) }
}

fn first_repeat(names: [Text]) -> Size? {
  var seen = Set<Text>()
  for at, name in names {
    key = unicode.name_key(name)
    if seen.has(key) { return at }
    seen.add(key)
  }

  none
}

// Finds a neighborhood by a name that a client sent in `field`, ignoring case.
pub fn find_place(names: [Text], name: Str, field: Str) -> Place {
  claim if succeeds { is_named(names, result, name) }

  key = unicode.name_key(name)
  names.find_where(known => unicode.name_key(known) == key)
    else fail error.with_field(error.bad_request("must name one of the neighborhoods"), field)
}

// The two places that an entry is between, as their `city.pair`.
pub fn find_pair(names: [Text], entry: ContactEntry, field: Str) -> (Place, Place) {
  claim if succeeds { says(entry, names, result, entry.amount) }

  a = find_place(names, entry.between.0, field)
  b = find_place(names, entry.between.1, field)
  if a == b {
    fail error.with_field(error.bad_request("must be two different neighborhoods"), field)
  }

  city.pair(a, b)
}

fn contact_table(names: [Text], entries: [ContactEntry]) -> Map<(Place, Place), Contact> {
  // No contact is made up, and none that the teacher listed is lost.
  claim if succeeds {
    every key, amount in result {
      any entry in entries { says(entry, names, key, amount) }
    }
  }

  claim if succeeds {
    every entry in entries {
      any key, amount in result { says(entry, names, key, amount) }
    }
  }

  var contacts = Map<(Place, Place), Contact>()
  for at, entry in entries {
    field = "contacts[{at}].between"
    places = find_pair(names, entry, field)
    if contacts.has(places) {
      fail error.with_field(error.bad_request("is listed twice"), field)
    }

    contacts.put(places, entry.amount)
  }

  contacts
}

spec fn is_named(names: [Text], place: Place, name: Str) -> Bool {
  place < names.size and unicode.name_key(names[place]) == unicode.name_key(name)
}

// Whether the teacher's entry gives this amount to these two places, in either order.
spec fn says(entry: ContactEntry, names: [Text], places: (Place, Place), amount: Contact) -> Bool {
  (low, high) = places
  (one, other) = entry.between
  low < high
    and amount == entry.amount
    and ((is_named(names, low, one) and is_named(names, high, other))
      or (is_named(names, high, one) and is_named(names, low, other)))
}
