// A player's goal of being distinctive yet understood, and how near it they are.
import ./city { City, Place, Word }
import ./listening
import ./sounds { Form }

// To sound unlike the rival, and still be understood by the audience.
pub data Goal { rival: Place, audience: Place }

// Every goal that someone in `home` may be dealt. The score is taken after the last night, so a
// rival is a place that takes longer than a night to catch a change, if there is one. The audience
// is a third place, if the city has one.
pub fn choices(town: City, home: Place) -> List<Goal> {
  claim every goal in result { goal.has_fair_rival(town, home) }

  others =
    List.filled_by(town.neighborhoods.size, place => Size(place)).filter(place => place != home)
  slower = others.filter(place => town.contact(home, place) < city.exposure_needed)
  rivals = if slower.is_empty() { others } else { slower }
  rivals.flat_map(rival => {
    others
      .filter(place => place != rival or others.size == 1)
      .map(audience => Goal { rival, audience })
  })
}

// This doesn't use `choices`, since it's there to catch a slip in that.
pub fn Goal.has_fair_rival(self, town: City, home: Place) -> Bool {
  @rival != home
    and @rival < town.neighborhoods.size
    and (town.contact(home, @rival) < 100 or every place in 0..town.neighborhoods.size {
      place == home or town.contact(home, place) == 100
    })
}

// Whether an audience could make out four in five of these words. No change parts two words that
// begin alike, and a listener makes out neither. This is there to catch a slip in the setup's
// check.
pub fn can_be_understood(words: [Word]) -> Bool {
  5 * words.count(word => is_unique(word, words)) >= 4 * words.size
}

pub fn is_unique(word: Word, words: [Word]) -> Bool {
  words.count(other => other.original == word.original) == 1
}

// A count of words, and how many the goal asks for.
pub data Tally { words: Size, needed: Size }

// `heard_as` is the word that the audience takes it for, if any.
pub data Mishearing { word: Size, heard_as: Size? }

pub data Progress { distinctive: Tally, understood: Tally, misheard: List<Mishearing> }

pub fn Goal.progress(self, town: City, home: Place) -> Progress {
  claim result.measures(town.speech(home), town.speech(@rival), town.speech(@audience))

  compare(town.speech(home), town.speech(@rival), town.speech(@audience))
}

// The same, for a whole class, whose neighborhoods' speech is worked out only once.
pub fn Goal.progress_among(self, speeches: [List<Form>], home: Place) -> Progress {
  claim result.measures(speeches[home], speeches[@rival], speeches[@audience])

  compare(speeches[home], speeches[@rival], speeches[@audience])
}

// Two cities that talk alike today make the same progress, whatever words they began with and
// however far they've come from them.
pub proof fn originals_do_not_count(goal: Goal, home: Place, a: City, b: City) {
  require home < a.neighborhoods.size
    and goal.rival < a.neighborhoods.size
    and goal.audience < a.neighborhoods.size
  require a.neighborhoods.size == b.neighborhoods.size
  claim if goal.progress(a, home) returns in_a {
    if goal.progress(b, home) returns in_b {
      if every place in 0..a.neighborhoods.size { a.speech(place) == b.speech(place) } {
        in_a == in_b
      }
    }
  }
}

// Half of our words have to differ from the rival's, and the audience has to make out four in five.
fn compare(ours: [Form], rivals: [Form], audiences: [Form]) -> Progress {
  claim result.measures(ours, rivals, audiences)
  claim result.misheard.size == ours.size - result.understood.words
  claim every slip in result.misheard {
    slip.word < ours.size
      and not is_understood(ours, audiences, slip.word)
      and every at in 0..audiences.size {
        (slip.heard_as == at) == listening.is_taken_for(ours[slip.word], audiences, at)
      }
  }

  var distinctive = 0, misheard = List<Mishearing>()
  for word, said in ours {
    invariant word - misheard.size
      == range_list(0, word).count(at => is_understood(ours, audiences, at))

    if said != rivals[word] { distinctive += 1 }
    heard_as = listening.hear(said, audiences)
    if heard_as != word { misheard.push(Mishearing { word, heard_as }) }
  }

  Progress {
    distinctive: Tally { words: distinctive, needed: ours.size.ceil_div(2) },
    understood: Tally { words: ours.size - misheard.size, needed: (4 * ours.size).ceil_div(5) },
    misheard,
  }
}

spec fn is_understood(ours: [Form], audiences: [Form], word: Int) -> Bool {
  ours.get(word) is some(said) and listening.is_taken_for(said, audiences, word)
}

// Whether these are the right counts for three ways of talking. It's given no original words.
pub spec fn Progress.measures(self, ours: [Form], rivals: [Form], audiences: [Form]) -> Bool {
  words = range_list(0, ours.size)
  @distinctive.words == words.count(at => ours.get(at) != rivals.get(at))
    and @understood.words == words.count(at => is_understood(ours, audiences, at))
    and @distinctive.needed == (ours.size + 1) / 2
    and @understood.needed == ours.size - ours.size / 5
}

// From 0 to 100. It's the weaker half of the goal, so neither half makes up for the other.
pub fn Progress.score(self) -> Int {
  claim 0 <= result <= 100
  claim (result == 100)
    == (@distinctive.words >= @distinctive.needed and @understood.words >= @understood.needed)
  claim result == min(100, min(@distinctive.share(), @understood.share()))

  min(@distinctive.percent(), @understood.percent())
}

fn Tally.percent(self) -> Int {
  if @words >= @needed { 100 } else { 100 * @words / @needed }
}

spec fn Tally.share(self) -> Int {
  if @needed == 0 { 100 } else { 100 * @words / @needed }
}
