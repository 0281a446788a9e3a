// The city: its words, its neighborhoods, and the changes that each of them has adopted.
//
// How a neighborhood says a word is never stored. It's worked out from the original each time, so
// it can't drift from the neighborhood's history.
import server/store
import ./sound_change { SoundChange }
import ./sounds { Form }

pub const max_nights = 100

pub type Generation = Int where 1 <= it <= max_nights + 1

// A position in `City.neighborhoods`.
pub type Place = Size

// A position in `City.launches`.
pub type ChangeId = Size

pub data Word { meaning: Text, original: Form }
pub data Launch { change: SoundChange, home: Place }

// `generation` is the first that spoke with the change.
pub data Adoption { generation: Generation }

// A Map keeps its entries in the order that they were added, which is the order of adoption.
pub data Neighborhood { name: Text, adopted: Map<ChangeId, Adoption> = Map() }

pub type City {
  pub readonly words: List<Word>,
  pub readonly neighborhoods: List<Neighborhood>,
  pub readonly launches: List<Launch> = [],
  pub readonly generation: Generation = 1,
}
  claim every here in @neighborhoods {
    every id, _ in here.adopted { id < @launches.size }
  }
  // A neighborhood's history only grows at its end.
  claim every method { @continues(old self) }

pub City is store.Row
pub City is Equal

pub fn City.new(take words: List<Word>, names: [Text]) -> City {
  City { words, neighborhoods: names.map(name => Neighborhood { name }) }
}

// Whether this city is `earlier` with more history, and nothing undone or reordered.
pub fn City.continues(self, earlier: City) -> Bool {
  @words == earlier.words
    and begins_with(@launches, earlier.launches)
    and @neighborhoods.size == earlier.neighborhoods.size
    and every place, was in earlier.neighborhoods {
      begins_with(@neighborhoods[place].adopted.entry_list(), was.adopted.entry_list())
    }
}

fn begins_with<T: Equal>(whole: [T], start: [T]) -> Bool {
  start.size <= whole.size and whole[..start.size] == start
}

// The changes that a neighborhood has adopted, in the order that it adopted them.
pub fn City.accent(self, place: Place) -> List<SoundChange> {
  require place < @neighborhoods.size

  @neighborhoods[place].adopted.keys().map(id => @launches[id].change)
}

// How a neighborhood says each of the words today.
pub fn City.speech(self, place: Place) -> List<Form> {
  require place < @neighborhoods.size
  claim result.size == @words.size
  claim every at, word in @words {
    result[at] == sound_change.changed_in_turn(word.original, @accent(place))
  }

  accent = @accent(place)
  @words.map(word => sound_change.pronounce(word.original, accent))
}

// Starts a change in a neighborhood, which speaks with it at once.
pub fn City.launch(edit self, home: Place, change: SoundChange) -> ChangeId {
  require home < @neighborhoods.size
  claim @accent(home) == (old self).accent(home) + [change]
  claim every place, here in @neighborhoods {
    place == home or identical(here, (old @neighborhoods)[place])
  }

  claim @generation == old @generation

  id = @launches.size
  @launches.push(Launch { change, home })
  @neighborhoods[home].adopted.put(id, Adoption { generation: @generation })
  id
}

// The groups of two or more words that sound the same, each as its words' positions.
pub fn sound_alikes(speech: [Form]) -> List<List<Size>> {
  claim every group in result {
    group.size >= 2 and every a in group {
      every b in group { speech[a] == speech[b] }
    }
  }

  claim every a in 0..speech.size {
    every b in 0..a {
      if speech[a] == speech[b] { result.any(group => group.has(a) and group.has(b)) }
    }
  }

  positions = List.filled_by(speech.size, at => Size(at))
  groups = positions.group_by(at => copy speech[at])
  prove every at in positions { groups.get(speech[at]) is some(group) and group.has(at) }
  groups.values().filter(group => group.size >= 2)
}
