import ./goals { Goal }
import ./sounds { Sound }

// A word that's unlike any other, or one of a few that may be repeated. The last two sound alike.
type Common = pa | pata | ga | ipa_ga
type Commons = List<Common> where it.size <= 12
type UnlikeCount = Int where 0 <= it <= 39

test "a word list is accepted just if its players begin by being understood" (
  commons: Commons,
  unlike_count: UnlikeCount,
) {
  spellings = Sound.all[..unlike_count].map(sound => "{sound}mo")
    + commons.map(common => common.name.replace("ipa_g", "ɡ"))
  entries = List.filled_by(spellings.size, at => WordEntry { meaning: "{at}", form: spellings[at] })
  words = WordList.of(entries) else return
  names: Names = ["Docks", "Hill"]

  town = build_city(words, names, [])
  understood = Goal { rival: 1, audience: 1 }.progress(town, 0).understood
  if understood.words >= understood.needed {
    check_alikes(town.words)
  } else {
    expect check_alikes(town.words) fails TooAlike { .. }
  }
}
