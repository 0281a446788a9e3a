import ./helpers { change, city_of }

// With few sounds and short words, twins are common.
type Letter = t | d | a
type Short = List<Letter> where 1 <= it.size <= 2

test "the words listed as sounding alike are those that are spelled alike" (
  spellings: List<Short>,
) {
  words = spellings.map(letters => letters.map(letter => letter.name).join(""))
  var town = city_of(words.join(" "))
  _ = town.launch(0, change("t", "d", before: "edge"))
  view = neighborhood_view(town, each(0, 1), Set())
  for word in view.words {
    alike = view.words.filter(other => other.form == word.form).map(other => other.meaning)
    listed = view.sound_alike.filter(group => group.meanings.has(word.meaning))
    expect listed
      == if alike.size == 1 { [] } else { [SoundAlikes { form: word.form, meanings: alike }] }
  }
}
