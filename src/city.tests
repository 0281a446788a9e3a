import random
import ./helpers { change, city_of, form }

const docks = 0
const market = 1
const hill = 2
const three_words = "pata pada kiti"

fn City.says(self, place: Place) -> Text {
  @speech(place).map(said => sounds.spell(said)).join(" ")
}

test "a launch changes its own neighborhood at once, and no other" {
  var city = city_of(three_words, 3)
  expect city.launch(docks, change("t", "softer")) == 0
  expect city.says(docks) == "pada pada kidi"
  expect city.says(market) == "pata pada kiti"
}

test "a neighborhood's changes apply in the order that it adopted them" {
  var city = city_of(three_words, 3)
  for step in [change("t", "d"), change("d", "r")] { _ = city.launch(market, step) }
  for step in [change("d", "r"), change("t", "d")] { _ = city.launch(hill, step) }
  expect city.says(market) == "para para kiri"
  expect city.says(hill) == "pada para kidi"
}

test "words that sound alike are listed once, in the order of the word list" {
  expect sound_alikes(["ta", "ka", "pa", "ka", "ta", "ta"].map(spelling => form(spelling)))
    == [[0, 4, 5], [1, 3]]
  expect sound_alikes(city_of(three_words, 3).speech(docks)).is_empty()
  expect sound_alikes([]).is_empty()
}

test "a city doesn't continue one whose history it has lost or changed" {
  var first = city_of(three_words, 3), second = city_of(three_words, 3)
  _ = first.launch(docks, change("t", "d"))
  _ = second.launch(docks, change("t", "s"))
  expect first.continues(city_of(three_words, 3)) and first.continues(first)
  expect not city_of(three_words, 3).continues(first) and not second.continues(first)
}

test "a city doesn't continue one whose changes it has in another order" {
  var city = city_of(three_words, 3)
  for step in [change("t", "d"), change("d", "r")] { _ = city.launch(docks, step) }
  var places = copy city.neighborhoods
  backward = places[docks].adopted.entry_list().reversed()
  places[docks].adopted = Map.of(backward, entry => (entry.key, entry.value))
  expect not City { ..city, neighborhoods: places }.continues(city)
}

// ## Spreading

fn City.pass_nights(edit self, count: Int, resisted: [(Place, ChangeId)] = []) {
  for _ in 0..count { @pass_night(Set.of(resisted)) }
}

test "a change arrives once its days of contact add up to 100" {
  (amount, nights) = each((100, 1), (99, 2), (50, 2), (34, 3), (33, 4), (1, 100))
  var city = city_of(three_words, 3, [(market, docks, amount)])
  _ = city.launch(docks, change("t", "d"))
  city.pass_nights(nights - 1)
  expect city.says(market) == "pata pada kiti"
  city.pass_night(Set())
  expect city.says(market) == "pada pada kidi"
}

test "a change travels one contact a night, in either direction" {
  (start, end) = each((docks, hill), (hill, docks))
  var city = city_of(three_words, 3, [(docks, market, 100), (market, hill, 100)])
  id = city.launch(start, change("t", "d"))
  city.pass_night(Set())
  expect city.accent(end).is_empty()
  city.pass_night(Set())
  expect city.neighborhoods[end].adopted.get(id) == Adoption { generation: 3, source: market }
}

test "a place with no contact never catches a change" {
  var city = city_of(three_words, 3, [(docks, market, 100), (market, hill, 0)])
  _ = city.launch(docks, change("t", "d"))
  city.pass_nights(max_nights)
  expect city.accent(hill).is_empty() and city.accent(market).size == 1
}

test "what's heard from several places adds up" {
  var city = city_of(three_words, 3, [(docks, market, 100), (docks, hill, 10), (market, hill, 80)])
  id = city.launch(docks, change("t", "d"))
  city.pass_nights(2)
  expect city.neighborhoods[hill].adopted.get(id) == Adoption { generation: 3, source: market }
}

test "two changes that cross leave their homes with different accents" {
  var city = city_of(three_words, 3, [(docks, market, 100), (market, hill, 100)])
  _ = city.launch(hill, change("t", "d", after: "vowel", before: "vowel"))
  _ = city.launch(docks, change("vowel", "nothing", before: "edge"))
  city.pass_nights(2)
  expect city.says(docks) == "pat pad kit"
  expect city.says(hill) == "pad pad kid"
  expect city.says(market) == "pad pad kid"  // It got both on one night, and took the older first.
}

test "changes that arrive on one night are adopted in the order of their launch" {
  // The older change comes from the weaker contact, and from either end of the list of places.
  (slow, fast) = each((docks, hill), (hill, docks))
  var city = city_of(three_words, 3, [(slow, market, 50), (fast, market, 100)])
  older = city.launch(slow, change("t", "d"))
  city.pass_night(Set())
  local = city.launch(market, change("k", "g"))
  newer = city.launch(fast, change("d", "r"))
  city.pass_night(Set())
  expect city.neighborhoods[market].adopted.keys() == [local, older, newer]
  expect city.says(market) == "para para giri"
}

test "a resisted change is neither adopted nor passed on, until it's let in" {
  var city = city_of(three_words, 3, [(docks, market, 25), (market, hill, 100)])
  id = city.launch(docks, change("t", "d"))
  city.pass_nights(9, resisted: [(market, id)])
  expect city.accent(market).is_empty() and city.accent(hill).is_empty()

  // The Market has been hearing it all along, so it doesn't take another four nights.
  city.pass_nights(2)
  expect city.neighborhoods[market].adopted.get(id) == Adoption { generation: 11, source: docks }
  expect city.neighborhoods[hill].adopted.get(id) == Adoption { generation: 12, source: market }
}

test "a change that's let in takes its turn among that night's arrivals" {
  var city = city_of(three_words, 3, [(docks, market, 100), (hill, market, 50)])
  older = city.launch(hill, change("k", "g"))
  held = city.launch(docks, change("t", "d"))
  city.pass_nights(1, resisted: [(market, held)])
  newer = city.launch(docks, change("d", "r"))
  city.pass_nights(1)
  expect city.neighborhoods[market].adopted.keys() == [older, held, newer]
}

// ## Changing a contact

test "a new contact counts from today, and the days that have passed keep theirs" {
  (before, after, heard) = each((0, 50, 50), (10, 50, 80), (30, 5, 95), (30, 0, 90))
  var city = city_of(three_words, 3, if before == 0 { [] } else { [(docks, market, before)] })
  id = city.launch(docks, change("t", "d"))
  city.pass_nights(3)
  for amount in [100, after] { city.set_contact(market, docks, amount) }
  expect city.heard(market, id) == heard
  city.pass_nights(1)
  expect city.accent(market).is_empty() and city.heard(market, id) == heard + after
}

test "a change isn't heard on the days before it was spoken, whatever the contact was" {
  var city = city_of(three_words, 3, [(docks, market, 90)])
  city.pass_nights(2)
  city.set_contact(docks, market, 20)
  id = city.launch(docks, change("t", "d"))
  city.pass_nights(2)
  city.set_contact(docks, market, 3)
  expect city.heard(market, id) == 43
}

test "closing a road undoes nothing that came by it" {
  var city = city_of(three_words, 3, [(docks, market, 100)])
  id = city.launch(docks, change("t", "d"))
  city.pass_nights(1)
  city.set_contact(docks, market, 0)
  city.pass_nights(1)
  expect city.neighborhoods[market].adopted.get(id) == Adoption { generation: 2, source: docks }
}

test "a change that's been heard enough doesn't arrive until a place in contact has it" {
  var city = city_of(three_words, 3, [(docks, market, 100), (docks, hill, 100)])
  id = city.launch(docks, change("t", "d"))
  city.pass_nights(2, resisted: [(market, id)])
  city.set_contact(docks, market, 0)
  city.pass_nights(2)
  expect city.accent(market).is_empty() and city.heard(market, id) == 200

  // The Market has heard far more from the Docks, but it only meets the Hill.
  city.set_contact(hill, market, 1)
  city.pass_nights(1)
  expect city.neighborhoods[market].adopted.get(id) == Adoption { generation: 6, source: hill }
}

test "a city doesn't continue one whose past days had other contacts" {
  var earlier = city_of(three_words, 3, [(docks, market, 10)])
  earlier.pass_nights(1)
  var later = copy earlier
  later.set_contact(docks, market, 50)
  expect later.continues(earlier)
  expect not City { ..later, past_contacts: Map() }.continues(earlier)
}

// ## A plain model, which keeps running totals and rewrites its words as it goes

type PlaceCount = Int where 2 <= it <= 20

// A Spot wraps around a smaller city, so that steps there often name the same place.
type Spot = Int where 0 <= it <= 19

// `resist` names a change by how many have been launched since. `relent` ends all of a place's.
type Age = Int where 0 <= it <= 2

type Step =
  | night
  | soften(Spot)
  | clip(Spot)
  | raise(Spot)
  | resist(Spot, Age)
  | relent(Spot)
  | connect(Spot, Spot, Contact)
  | cut(Spot, Spot)

type ModelPlace {
  forms: List<Form>,
  has: List<Int> = [],
  heard: Map<Int, Int> = Map(),
  resists: List<ChangeId> = [],
}

fn ModelPlace.adopt(edit self, id: Int, adopted: SoundChange) {
  @has.push(id)
  @forms = @forms.map(said => adopted.apply(said))
}

// Returns how many times a place caught a change from another.
fn compare_with_model(size: PlaceCount, ties: [(Spot, Spot, Contact)], steps: [Step]) -> Int {
  var contact = List.filled(size, List.filled(size, 0)), listed = List<(Place, Place, Contact)>()
  for (one, other, amount) in ties {
    (a, b) = (one % size, other % size)
    if a == b or contact[a][b] > 0 { continue }
    contact[a][b] = amount
    contact[b][a] = amount
    listed.push((a, b, amount))
  }

  var city = city_of(three_words, size, listed)
  var model = List.filled(size, ModelPlace { forms: city.words.map(word => word.original) })
  var changes = List<SoundChange>(), catches = 0

  for step in steps.first_items(max_nights) {
    launched: (Spot, SoundChange)? = match step {
      :night => none
      :resist(home, age) => {
        if age < changes.size { model[home % size].resists.push(changes.size - 1 - age) }
        continue
      }
      :relent(home) => {
        model[home % size].resists.clear()
        continue
      }
      :connect(one, other, _) | :cut(one, other) => {
        (a, b) = (one % size, other % size)
        if a == b { continue }
        amount = if step is :connect(_, _, given) { given } else { 0 }
        city.set_contact(a, b, amount)
        contact[a][b] = amount
        contact[b][a] = amount
        continue
      }
      :soften(home) => (home, change("consonant", "softer", after: "vowel", before: "vowel"))
      :clip(home) => (home, change("vowel", "nothing", before: "edge"))
      :raise(home) => (home, change("vowel", "higher", before: "stop"))
    }

    if launched is some((home, new)) {
      _ = city.launch(home % size, new)
      model[home % size].adopt(changes.size, new)
      changes.push(new)
    } else {
      var resisted = Resisted()
      for here, place in model {
        for id in place.resists { resisted.add((here, id)) }
      }

      today = copy city
      city.pass_night(resisted)
      spoken = model.map(place => place.has)
      for here in 0..size {
        for there in 0..size {
          for id in spoken[there] {
            model[here].heard.get_or_insert(id, 0) += contact[here][there]
          }
        }

        for id, waiting in changes {
          expect today.heard(here, id) == (model[here].heard.get(id) else 0)
          is_near = any there in 0..size { contact[here][there] > 0 and spoken[there].has(id) }
          is_caught = is_near and model[here].heard.get(id) is some(heard) and heard >= 100
          if is_caught and not model[here].has.has(id) and not model[here].resists.has(id) {
            model[here].adopt(id, waiting)
            catches += 1
          }
        }
      }
    }

    for place in 0..size {
      expect city.neighborhoods[place].adopted.keys().map(id => Int(id)) == model[place].has
      expect city.speech(place) == model[place].forms
    }
  }

  catches
}

test "the city agrees with a plain model" (a: Contact, b: Contact, c: Contact, steps: List<Step>) {
  _ = compare_with_model(3, [(0, 1, a), (2, 0, b), (1, 2, c)], steps)
}

test "a city of any size agrees with the model" (
  size: PlaceCount,
  ties: List<(Spot, Spot, Contact)>,
  steps: List<Step>,
) {
  _ = compare_with_model(size, ties, steps)
}

// Generated games are short, so a change seldom goes far in one, or adds up from weak contacts.
test "a long game among 20 places agrees with the model" {
  var rng = random.new(each(1, 2, 3))
  ties = List.filled_by(40, _ => (Spot(rng.below(20)), Spot(rng.below(20)), Contact(rng.below(30))))
  steps = List.filled_by(max_nights, at => match at % 12 {
    0 => Step.soften(rng.below(20))
    1 => Step.raise(rng.below(20))
    5 => Step.clip(rng.below(20))
    else => Step.night
  })

  expect compare_with_model(20, ties, steps) > 200
}

test "a long game with resisting agrees with the model" {
  var rng = random.new(each(1, 2, 3))
  ties = List.filled_by(12, _ => (Spot(rng.below(6)), Spot(rng.below(6)), Contact(rng.below(60))))
  steps = List.filled_by(max_nights, at => match at % 8 {
    0 => Step.soften(rng.below(6))
    1 | 2 | 3 => Step.resist(rng.below(6), rng.below(2))
    5 => Step.relent(rng.below(6))
    else => Step.night
  })

  unresisted = steps.filter(step => step is not :resist(_, _))
  expect 20 < compare_with_model(6, ties, steps) < compare_with_model(6, ties, unresisted)
}

test "a long game whose roads open and close agrees with the model" {
  var rng = random.new(each(1..=8))
  steps = List.filled_by(max_nights, at => match at % 10 {
    0 => Step.soften(rng.below(4))
    1 => Step.resist(rng.below(4), 0)
    2 | 4 => Step.connect(rng.below(4), rng.below(4), rng.below(101))
    6 => Step.cut(rng.below(4), rng.below(4))
    7 => Step.relent(rng.below(4))
    else => Step.night
  })

  expect compare_with_model(4, [], steps) > 10
}
