import ./city { Word }
import ./helpers { change, form }

const goal = Goal { rival: 1, audience: 2 }

// Only the first two places are in contact.
fn town_of(spellings: [Str], size: Size = 3) -> City {
  words = spellings.map(spelling => Word { meaning: spelling, original: form(spelling) })
  City(words, List.filled_by(size, place => "{place}"), Map.of_pairs([(city.pair(0, 1), 10)]))
}

fn rivertown() -> City { town_of(["pata", "pada", "kiti", "lumos", "senat", "wiru"]) }

test "a goal names other places, and a rival that's in contact if there is one" {
  expect choices(town_of(["pata"], 2), 0) == [Goal { rival: 1, audience: 1 }]
  expect choices(town_of(["pata"], 4), 0) == [goal, Goal { rival: 1, audience: 3 }]
  expect choices(rivertown(), 2) == [Goal { rival: 0, audience: 1 }, Goal { rival: 1, audience: 0 }]
}

test "a city that hasn't changed is understood, and scores nothing" {
  progress = goal.progress(rivertown(), 0)
  expect progress.distinctive == Tally { words: 0, needed: 3 }
  expect progress.understood == Tally { words: 6, needed: 5 }
  expect progress.score() == 0
}

test "a light accent meets the goal, and a heavy one isn't understood" {
  var town = rivertown()
  _ = town.launch(0, change("i", "e"))
  expect goal.progress(town, 0).score() == 66
  _ = town.launch(0, change("t", "d"))
  expect goal.progress(town, 0).misheard[0] == Mishearing { word: 0, heard_as: 1 }
  expect goal.progress(town, 0).score() == 80

  _ = town.launch(2, change("i", "e"))
  expect goal.progress(town, 0).score() == 100
  _ = town.launch(0, change("consonant", "nothing"))
  expect goal.progress(town, 0).score() < 50
}

test "keeping the original words loses, if the audience has moved on" {
  var town = rivertown()
  for place in [1, 2] {
    for step in [change("vowel", "ə"), change("stop", "h")] { _ = town.launch(place, step) }
  }

  // Place 1 is as distinctive as place 0 is, and is much further from the original. It only loses
  // its first three words, which have merged.
  expect Goal { rival: 0, audience: 2 }.progress(town, 1).score() == 60
  expect goal.progress(town, 0).score() < 50
}
