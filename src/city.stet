// The city: its words, its neighborhoods, and how changes spread among them.
//
// How a neighborhood says a word is never stored. It's worked out from the original each time, so
// it can't drift from the neighborhood's history.
import server/store
import ./sound_change { SoundChange }
import ./sounds { Form }

pub const max_nights = 100

// How much contact it takes to catch a change, such as one day at 100 or four at 25.
pub const exposure_needed = 100

pub type Contact = Int where 0 <= it <= exposure_needed
pub type Generation = Int where 1 <= it <= max_nights + 1

// A position in `City.neighborhoods`.
pub type Place = Size

// A position in `City.launches`.
pub type ChangeId = Size

// Each change that somebody is keeping out, with the place where they live.
pub type Resisted = Set<(Place, ChangeId)>

pub data Word { meaning: Text, original: Form }
pub data Launch { change: SoundChange, home: Place }

// `generation` is the first that spoke with the change. `source` is the place that it was heard
// from the most, or none where it was launched.
pub data Adoption { generation: Generation, source: Place? }

// A Map keeps its entries in the order that they were added, which is the order of adoption.
pub data Neighborhood { name: Text, adopted: Map<ChangeId, Adoption> = Map() }

pub type City {
  pub readonly words: List<Word>,
  pub readonly neighborhoods: List<Neighborhood>,
  contacts: Map<(Place, Place), Contact>,  // by `pair`
  pub readonly launches: List<Launch> = [],
  pub readonly generation: Generation = 1,

  // For a pair whose contact has been changed, what it was in each generation before the latest
  // change. The generations since then have had the amount in `contacts`.
  past_contacts: Map<(Place, Place), List<Contact>> = Map(),
}
  claim every _, past in @past_contacts { past.size < @generation }
  // A change was either launched here, or caught from a place that had it in an earlier generation
  // and was in contact that night. So its sources lead back, contact by contact, to its launch.
  claim every place in 0..@neighborhoods.size {
    every id, adoption in @neighborhoods[place].adopted {
      id < @launches.size and adoption.generation <= @generation and match adoption.source {
        none => @launches[id].home == place
        some(source) => source < @neighborhoods.size
          and @neighborhoods[source].adopted.get(id) is some(earlier)
          and earlier.generation < adoption.generation
          and amount_in(adoption.generation - 1, pair(place, source), @contacts, @past_contacts) > 0
      }
    }
  }
  // A neighborhood's history only grows at its end.
  claim every method { @continues(old self) }

pub City is store.Row
pub City is Equal

// Contact goes both ways, so two places have one key, whichever is named first.
pub fn pair(a: Place, b: Place) -> (Place, Place) { (min(a, b), max(a, b)) }

pub fn City.new(
  take words: List<Word>,
  names: [Text],
  take contacts: Map<(Place, Place), Contact>,
) -> City {
  City { words, neighborhoods: names.map(name => Neighborhood { name }), contacts }
}

pub fn City.name(self, place: Place) -> Str { @neighborhoods[place].name }
pub fn City.names(self) -> List<Text> { @neighborhoods.map(here => here.name) }

pub fn City.contact(self, a: Place, b: Place) -> Contact { @contacts.get(pair(a, b)) else 0 }

// Two places' contact in a generation. Only claims and rules use this, to catch a slip in the rest.
fn City.contact_in(self, generation: Int, a: Place, b: Place) -> Contact {
  amount_in(generation, (min(a, b), max(a, b)), @contacts, @past_contacts)
}

// City's own claim is tested on data that's being read, so it can't call a method.
fn amount_in(
  generation: Int,
  places: (Place, Place),
  contacts: Map<(Place, Place), Contact>,
  past_contacts: Map<(Place, Place), List<Contact>>,
) -> Contact {
  if past_contacts.get(places) is some(past) and 1 <= generation <= past.size {
    return past[generation - 1]
  }

  contacts.get(places) else 0
}

// Sets two places' contact from today on. The days that have passed keep the amounts that they had.
pub fn City.set_contact(edit self, a: Place, b: Place, amount: Contact) {
  require a < @neighborhoods.size and b < @neighborhoods.size and a != b
  claim @is_with_contact(old self, a, b, amount)
  claim if (old self).contact(a, b) == amount { identical(self, old self) }

  standing = @contact(a, b)
  if amount == standing { return }
  @past_contacts.get_or_insert(pair(a, b), []).grow_to(@generation - 1, standing)
  @contacts.put(pair(a, b), amount)
}

// Whether this city is `earlier`, but for the contact of these two places from today on.
pub spec fn City.is_with_contact(self, earlier: City, a: Place, b: Place, amount: Contact) -> Bool {
  @words == earlier.words
    and identical(@neighborhoods, earlier.neighborhoods)
    and @launches == earlier.launches
    and @generation == earlier.generation
    and every day in 1..=max_nights + 1 {
      every one: Place {
        every other: Place {
          is_set = day >= @generation and ((one == a and other == b) or (one == b and other == a))
          @contact_in(day, one, other)
            == if is_set { amount } else { earlier.contact_in(day, one, other) }
        }
      }
    }
}

pub fn City.has_contacts_of(self, other: City) -> Bool {
  @contacts == other.contacts and @past_contacts == other.past_contacts
}

// Whether each day that had passed in `earlier` still has the contacts that it had.
fn City.keeps_days_of(self, earlier: City) -> Bool {
  @has_contacts_of(earlier) or every a in 0..@neighborhoods.size {
    every b in 0..a {
      every day in 1..earlier.generation { @contact_in(day, a, b) == earlier.contact_in(day, a, b) }
    }
  }
}

pub fn City.has_adopted(self, place: Place, id: ChangeId) -> Bool {
  @neighborhoods[place].adopted.has(id)
}

// Whether this city is `earlier` with more history, and nothing undone or reordered.
pub fn City.continues(self, earlier: City) -> Bool {
  @words == earlier.words
    and @keeps_days_of(earlier)
    and begins_with(@launches, earlier.launches)
    and @neighborhoods.size == earlier.neighborhoods.size
    and every place, was in earlier.neighborhoods {
      begins_with(@neighborhoods[place].adopted.entry_list(), was.adopted.entry_list())
    }
}

fn begins_with<T: Equal>(whole: [T], start: [T]) -> Bool {
  start.size <= whole.size and whole[..start.size] == start
}

// The generation in which a change was launched.
pub fn City.launched_in(self, id: ChangeId) -> Generation {
  @neighborhoods[@launches[id].home].adopted.get(id)?.generation
    else panic("a change's home has adopted it")
}

// The changes that a neighborhood has adopted, in the order that it adopted them.
pub fn City.accent(self, place: Place) -> List<SoundChange> {
  require place < @neighborhoods.size
  spec history = @neighborhoods[place].adopted.entry_list()
  claim result.size == history.size
  claim every at, entry in history { result[at] == @launches[entry.key].change }

  @neighborhoods[place].adopted.keys().map(id => @launches[id].change)
}

// How a neighborhood says each of the words today.
pub fn City.speech(self, place: Place) -> List<Form> {
  require place < @neighborhoods.size
  claim result.size == @words.size
  claim every at, word in @words {
    result[at] == sound_change.changed_in_turn(word.original, @accent(place))
  }

  accent = @accent(place)
  @words.map(word => sound_change.pronounce(word.original, accent))
}

// Starts a change in a neighborhood, which speaks with it at once.
pub fn City.launch(edit self, home: Place, change: SoundChange) -> ChangeId {
  require home < @neighborhoods.size
  claim result == old @launches.size and @launches == old @launches + [Launch { change, home }]
  claim @neighborhoods[home].adopted.get(result)
    == Adoption { generation: @generation, source: none }
  claim @accent(home) == (old self).accent(home) + [change]
  claim every place, here in @neighborhoods {
    place == home or identical(here, (old @neighborhoods)[place])
  }

  claim @generation == old @generation and @has_contacts_of(old self)

  id = @launches.size
  @launches.push(Launch { change, home })
  @neighborhoods[home].adopted.put(id, Adoption { generation: @generation, source: none })
  id
}

// Two places' contact, added up over the days from `first` to the end of today.
fn City.contact_since(self, first: Generation, a: Place, b: Place) -> Int {
  require first <= @generation
  claim result == range_list(first, @generation + 1).sum(day => @contact_in(day, a, b))

  proof days_add_up(self, first, @generation + 1, a, b)
  if @past_contacts.get(pair(a, b)) is some(past) and first <= past.size {
    return past[first - 1..].sum() + @contact(a, b) * (@generation - past.size)
  }

  @contact(a, b) * (@generation - first + 1)
}

// The days up to `end` add up to those that are recorded, and the standing amount for the rest.
proof fn days_add_up(town: City, first: Generation, end: Int, a: Place, b: Place) {
  require first <= end <= town.generation + 1

  spec past = town.past_contacts.get(pair(a, b)) else []
  spec recorded = min(past.size, end - 1)
  claim range_list(first, end).sum(day => town.contact_in(day, a, b))
    == if first <= recorded {
      past[first - 1..recorded].sum() + town.contact(a, b) * (end - 1 - recorded)
    } else {
      town.contact(a, b) * (end - first)
    }

  if first < end { days_add_up(town, first, end - 1, a, b) }
}

// How much `place` has heard of a change from each neighborhood, by the end of today: their contact
// on each day that the other has spoken with it.
fn City.exposures(self, place: Place, id: ChangeId) -> List<Int> {
  claim result.size == @neighborhoods.size
  claim every other, exposure in result { exposure == @heard_from(other, place, id) }

  List.filled_by(@neighborhoods.size, other => match @neighborhoods[other].adopted.get(id) {
    some(adoption) => @contact_since(adoption.generation, other, place)
    none => 0
  })
}

// How much `place` has heard of a change in all, by the end of today.
pub fn City.heard(self, place: Place, id: ChangeId) -> Int {
  claim result == @total_heard(place, id)

  @exposures(place, id).sum()
}

// Once a change has been heard enough, returns the place in contact that it was heard from the
// most. What was heard by a road that's now closed still counts, but nothing arrives by that road.
fn City.source_tonight(self, place: Place, id: ChangeId) -> Place? {
  claim (result is not none) == @can_catch(place, id)
  claim if result is some(source) { @is_heard_most(source, place, id) }

  exposures = @exposures(place, id)

  prove exposures
    == range_list(0, @neighborhoods.size).map(speaker => @heard_from(speaker, place, id))
  if exposures.sum() < exposure_needed { return none }
  in_contact = List.filled_by(exposures.size, other => if @contact(place, other) > 0 {
    exposures[other]
  } else {
    0
  })

  source = try in_contact.find_max_by(exposure => exposure)
  if in_contact[source] > 0 { source } else { none }
}

// The claims count exposure for themselves, from the stored contacts and histories. Keep this apart
// from `exposures` and `contact_since`, or one slip would change both.
spec fn City.heard_from(self, speaker: Int, listener: Place, id: ChangeId) -> Int {
  adoption = @neighborhoods.get(speaker)?.adopted.get(id) else return 0
  range_list(adoption.generation, @generation + 1).sum(day => @contact_in(day, speaker, listener))
}

pub spec fn City.total_heard(self, place: Place, id: ChangeId) -> Int {
  range_list(0, @neighborhoods.size).sum(speaker => @heard_from(speaker, place, id))
}

// Whether the speaker has the change, and is in contact with the listener today.
spec fn City.can_pass_on(self, speaker: Int, listener: Place, id: ChangeId) -> Bool {
  @neighborhoods.get(speaker)?.adopted.has(id) == true
    and @contact_in(@generation, speaker, listener) > 0
}

spec fn City.can_catch(self, place: Place, id: ChangeId) -> Bool {
  @total_heard(place, id) >= 100
    and any speaker in 0..@neighborhoods.size { @can_pass_on(speaker, place, id) }
}

spec fn City.is_let_in(self, place: Place, id: ChangeId, resisted: Resisted) -> Bool {
  @can_catch(place, id) and not resisted.has((place, id))
}

spec fn City.is_heard_most(self, source: Place, place: Place, id: ChangeId) -> Bool {
  source < @neighborhoods.size
    and @can_pass_on(source, place, id)
    and every other in 0..@neighborhoods.size {
      if @can_pass_on(other, place, id) {
        @heard_from(other, place, id) <= @heard_from(source, place, id)
      }
    }
}

spec fn City.is_caught_tonight(self, place: Place, id: ChangeId, adoption: Adoption) -> Bool {
  id < @launches.size
    and adoption.generation == @generation + 1
    and adoption.source is some(source)
    and @is_heard_most(source, place, id)
}

// Whether the changes that `later` has gained since `earlier` are in the order of their launch.
spec fn gains_oldest_first(earlier: Neighborhood, later: Neighborhood) -> Bool {
  history = later.adopted.entry_list()
  every second in earlier.adopted.size..history.size {
    every first in earlier.adopted.size..second { history[first].key < history[second].key }
  }
}

// A neighborhood as it will be tomorrow. Changes that arrive together are adopted oldest first.
fn City.after_night(self, place: Place, resisted: Resisted) -> Neighborhood {
  require place < @neighborhoods.size, @generation <= max_nights
  spec today = @neighborhoods[place].adopted
  claim begins_with(result.adopted.entry_list(), today.entry_list())
  claim gains_oldest_first(@neighborhoods[place], result)
  claim every id, adoption in today { result.adopted.get(id) == adoption }
  claim every id, adoption in result.adopted {
    today.get(id) == adoption or @is_caught_tonight(place, id, adoption)
  }

  claim every id in 0..@launches.size {
    result.adopted.has(id) == (today.has(id) or @is_let_in(place, id, resisted))
  }

  var here = copy @neighborhoods[place]
  for id in 0..@launches.size {
    // These are the claims above, for the changes that have been looked at so far.
    invariant begins_with(here.adopted.entry_list(), today.entry_list())
    invariant gains_oldest_first(@neighborhoods[place], here)  // The order of launch is kept.

    // Tonight's arrivals so far are all older than this change, so it can go last.
    invariant every at in today.size..here.adopted.size { here.adopted.entry_list()[at].key < id }

    // Each adoption is either an old one, or was rightly caught tonight.
    invariant every held, adoption in here.adopted {
      today.get(held) == adoption or (held < id and @is_caught_tonight(place, held, adoption))
    }

    // Each change so far has been adopted just if it's let in.
    invariant every done in 0..id {
      here.adopted.has(done) == (today.has(done) or @is_let_in(place, done, resisted))
    }

    if here.adopted.has(id) or resisted.has((place, id)) { continue }
    if @source_tonight(place, id) is some(source) {
      here.adopted.put(id, Adoption { generation: @generation + 1, source })
    }
  }

  here
}

// Passes one generation. Every place is judged by how the city spoke today, so a change travels at
// most one contact in a night. A place goes on hearing what it resists, and doesn't adopt it.
pub fn City.pass_night(edit self, resisted: Resisted) {
  require @generation <= max_nights
  claim @generation == old @generation + 1
  claim @launches == old @launches and @has_contacts_of(old self)
  claim every place, was in old @neighborhoods { gains_oldest_first(was, @neighborhoods[place]) }
  claim every place, was in old @neighborhoods {
    every id in 0..@launches.size {
      @neighborhoods[place].adopted.has(id)
        == (was.adopted.has(id) or (old self).is_let_in(place, id, resisted))
    }
  }

  claim every place, was in old @neighborhoods {
    every id, adoption in @neighborhoods[place].adopted {
      was.adopted.get(id) == adoption or (old self).is_caught_tonight(place, id, adoption)
    }
  }

  tomorrow = List.filled_by(@neighborhoods.size, place => @after_night(place, resisted))
  @neighborhoods = tomorrow
  @generation += 1
}

// The groups of two or more words that sound the same, each as its words' positions.
pub fn sound_alikes(speech: [Form]) -> List<List<Size>> {
  claim every group in result {
    group.size >= 2 and every a in group {
      every b in group { speech[a] == speech[b] }
    }
  }

  claim every a in 0..speech.size {
    every b in 0..a {
      if speech[a] == speech[b] { result.any(group => group.has(a) and group.has(b)) }
    }
  }

  // No word is listed twice, within a group or in two of them.
  claim every group in result {
    every at in 1..group.size { group[at - 1] < group[at] }
  }

  claim every later, group in result {
    every earlier in 0..later { form_of(speech, result[earlier]) != form_of(speech, group) }
  }

  positions = List.filled_by(speech.size, at => Size(at))
  groups = positions.group_by(at => copy speech[at])
  prove every form, group in groups { form_of(speech, group) == form }
  prove groups.values().all_distinct(group => form_of(speech, group))
  groups.values().filter(group => group.size >= 2)
}

spec fn form_of(speech: [Form], group: [Size]) -> Form? { speech.get(try group.first()) }
