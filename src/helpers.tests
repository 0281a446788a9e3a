// Short ways to write words, changes, times, cities and games in tests.
import json
import time
import ./city { City, Contact, Place, Word }
import ./game { Game }
import ./sound_change { SoundChange }
import ./sounds { Form }

pub fn form(spelling: Str) -> Form {
  sounds.read_form(spelling) else panic("a word is misspelled")
}

pub fn change(
  sound: Str,
  becomes: Str,
  after: Str = "anything",
  before: Str = "anything",
) -> SoundChange {
  written = json.object()
    .put("sound", sound)
    .put("becomes", becomes)
    .put("after", after)
    .put("before", before)
    .finish()
  json.try_decode<SoundChange>(written) else panic("a change is misspelled")
}

pub fn moment(text: Str) -> Moment { time.parse(text) else panic("a time is misspelled") }

// A city whose words have these spellings. Its meanings and its places are named by their
// positions.
pub fn city_of(spellings: Str, places: Size = 2, contacts: [(Place, Place, Contact)] = []) -> City {
  forms = spellings.words().map(spelling => form(spelling))
  City(
    List.filled_by(forms.size, at => Word { meaning: "{at}", original: forms[at] }),
    List.filled_by(places, place => "{place}"),
    Map.of(contacts, ((a, b, amount)) => (city.pair(a, b), amount)),
  )
}

// Tess teaches it. It has three nights, two launches each, no resists and no midnights.
pub fn game_in(take town: City) -> Game {
  Game {
    teacher: "tess",
    title: "A game",
    code: "C",
    launches_each: 2,
    nights: 3,
    time_zone: "UTC",
    city: town,
  }
}
