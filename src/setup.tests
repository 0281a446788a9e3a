import ./goals { Goal }
import ./helpers { form }
import ./sounds { Sound }

// A word that's unlike any other, or one of a few that may be repeated. The last two sound alike.
type Common = pa | pata | ga | ipa_ga
type Commons = List<Common> where it.size <= 12
type UnlikeCount = Int where 0 <= it <= 39

test "a word list is accepted just if its players begin by being understood" (
  commons: Commons,
  unlike_count: UnlikeCount,
) {
  spellings = Sound.all[..unlike_count].map(sound => "{sound}mo")
    + commons.map(common => common.name.replace("ipa_g", "ɡ"))
  entries = List.filled_by(spellings.size, at => WordEntry { meaning: "{at}", form: spellings[at] })
  words = WordList.of(entries) else return
  names: Names = ["Docks", "Hill"]

  vocabulary = words.map(word => Word { meaning: word.meaning, original: form(word.form) })
  understood = Goal { rival: 1, audience: 1 }.progress(City(vocabulary, names, Map()), 0).understood
  if understood.words >= understood.needed {
    expect build_city(words, names, []).words == vocabulary
  } else {
    expect build_city(words, names, []) fails error.Error { status: 400, .. }
  }
}
