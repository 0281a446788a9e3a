import ./city { Contact }
import ./helpers { change, city_of }

const goal = Goal { rival: 1, audience: 2 }
const six_words = "pata pada kiti lumos senat wiru"

// Only the first two of its three places are in contact.
fn loose_town() -> City { city_of(six_words, 3, [(0, 1, 10)]) }

test "a goal names other places, whether or not they're in contact" {
  expect choices(city_of("pata", 2, [(0, 1, 10)]), 0) == [Goal { rival: 1, audience: 1 }]
  expect choices(loose_town(), 0) == [goal, Goal { rival: 2, audience: 1 }]
  expect choices(loose_town(), 2)
    == [Goal { rival: 0, audience: 1 }, Goal { rival: 1, audience: 0 }]
}

// Each goal that a place may be dealt, as the initials of its rival and its audience.
fn deals(initials: [Text], contacts: [(Place, Place, Contact)], home: Place) -> Text {
  town = city_of(six_words, initials.size, contacts)
  choices(town, home).map(dealt => initials[dealt.rival] + initials[dealt.audience]).join(" ")
}

test "in the sample, the Docks and the Market are never each other's rivals" {
  places: List<Text> = ["D", "M", "H", "O"]
  contacts: List<(Place, Place, Contact)> = [(0, 1, 100), (1, 2, 40), (1, 3, 10), (2, 3, 25)]
  expect deals(places, contacts, 0) == "HM HO OM OH"
  expect deals(places, contacts, 1) == "HD HO OD OH"
  expect deals(places, contacts, 2) == "DM DO MD MO OD OM"
}

test "a rival's contact is only 100 if every place's is" {
  expect deals(["A", "B", "C"], [(0, 1, 100), (0, 2, 99)], 0) == "CB"
  expect deals(["A", "B", "C"], [(0, 1, 100), (0, 2, 100)], 0) == "BC CB"
  expect deals(["A", "B"], [(0, 1, 100)], 0) == "BB"
}

// A place's contact with the player's. Half are the most that there can be.
type Tie = constant | amount(Contact)
type Ties = List<Tie> where 1 <= it.size <= 19

test "the rivals are the places that a launch doesn't reach overnight, if there are any" (
  ties: Ties,
  spot: u8,
) {
  size = ties.size + 1
  home = Int(spot) % size
  others = List.filled_by(ties.size, at => Size((home + 1 + at) % size))
  var contacts = List<(Place, Place, Contact)>()
  for at, place in others {
    contacts.push((home, place, if ties[at] is :amount(amount) { amount } else { 100 }))
    for other in others[..at] { contacts.push((place, other, 100)) }
  }

  var town = city_of(six_words, size, contacts)
  dealt = choices(town, home)
  _ = town.launch(home, change("t", "d"))
  town.pass_night(Set())
  behind = others.filter(place => town.speech(place) != town.speech(home))
  rivals = if behind.is_empty() { others } else { behind }
  expect Set.of(dealt.map(choice => choice.rival)) == Set.of(rivals)

  for rival in rivals {
    audiences = dealt.filter(choice => choice.rival == rival).map(choice => choice.audience)
    expect audiences.sorted() == others.filter(place => size == 2 or place != rival).sorted()
  }
}

test "a city that hasn't changed is understood, and scores nothing" {
  progress = goal.progress(loose_town(), 0)
  expect progress.distinctive == Tally { words: 0, needed: 3 }
  expect progress.understood == Tally { words: 6, needed: 5 }
  expect progress.score() == 0
}

test "a light accent meets the goal, and a heavy one isn't understood" {
  var town = loose_town()
  _ = town.launch(0, change("i", "e"))
  expect goal.progress(town, 0).score() == 66
  _ = town.launch(0, change("t", "d"))
  expect goal.progress(town, 0).misheard[0] == Mishearing { word: 0, heard_as: 1 }
  expect goal.progress(town, 0).score() == 80

  _ = town.launch(2, change("i", "e"))
  expect goal.progress(town, 0).score() == 100
  _ = town.launch(0, change("consonant", "nothing"))
  expect goal.progress(town, 0).score() < 50
}

test "keeping the original words loses, if the audience has moved on" {
  var town = loose_town()
  for place in [1, 2] {
    for step in [change("vowel", "ə"), change("stop", "h")] { _ = town.launch(place, step) }
  }

  // Place 1 is as distinctive as place 0 is, and is much further from the original. It only loses
  // its first three words, which have merged.
  expect Goal { rival: 0, audience: 2 }.progress(town, 1).score() == 60
  expect goal.progress(town, 0).score() < 50
}
