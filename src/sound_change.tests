import ./helpers { change, form }

fn said(spelling: Str, changes: [SoundChange]) -> Text {
  sounds.spell(pronounce(form(spelling), changes))
}

test "a consonant softens between vowels, and nowhere else" {
  softening = change("consonant", "softer", after: "vowel", before: "vowel")
  expect said("patakat", [softening]) == "padagat"
  expect said("antra", [softening]) == "antra"
  expect said("pata", [softening, softening]) == "paða"
}

test "after is the sound on the left, and before is the one on the right" {
  expect said("kiki", [change("k", "ʃ", after: "i")]) == "kiʃi"
  expect said("kika", [change("k", "ʃ", before: "i")]) == "ʃika"
  expect said("dad", [change("d", "voiceless", before: "edge")]) == "dat"
  expect said("hah", [change("h", "nothing", after: "edge")]) == "ah"
}

test "a change doesn't act on its own results" {
  expect said("taaa", [change("a", "t", after: "t")]) == "ttaa"
  expect said("taaa", [change("a", "o", after: "a")]) == "taoo"
  expect said("tai", [change("vowel", "nothing", before: "edge")]) == "ta"
}

test "the order of two changes matters" {
  softening = change("t", "d", after: "vowel", before: "vowel")
  clipping = change("a", "nothing", before: "edge")
  expect said("pata", [softening, clipping]) == "pad"
  expect said("pata", [clipping, softening]) == "pat"
}

test "a word never disappears" {
  expect said("aia", [change("vowel", "nothing")]) == "aia"
  expect said("ata", [change("vowel", "nothing"), change("t", "nothing")]) == "t"
}

test "vowels and consonants only trade places where they meet" {
  expect each(change("a", "t"), change("stop", "ə"), change("vowel", "w")).is_unnatural()
  expect not each(change("i", "j"), change("glide", "u"), change("stop", "h"), change("vowel", "ə"))
    .is_unnatural()
}

test "a group can shift anywhere, but can only merge or drop in about one place a word" {
  speech = ["patakam", "tanpa"].map(spelling => form(spelling))
  expect each(
    change("consonant", "h"),
    change("vowel", "nothing"),
    change("stop", "h", before: "vowel"),
  ).is_sweeping(speech)
  expect not each(
    change("consonant", "softer"),
    change("a", "o"),
    change("consonant", "nothing", after: "edge"),
    change("nasal", "m", before: "p"),
  ).is_sweeping(speech)
}

test "a change reads back as it's written" (written: SoundChange) {
  expect json.decode<SoundChange>(json.encode(written)) == written
}

test "a change with an unknown word in it is refused" {
  expect json.try_decode<SoundChange>(
    each(
      `{"sound":"th","becomes":"d"}`,
      `{"sound":"","becomes":"d"}`,
      `{"sound":"edge","becomes":"d"}`,
      `{"sound":"t","becomes":"vowel"}`,
      `{"sound":"t","becomes":"d","after":"softer"}`,
      `{"sound":"t"}`,
    )
  ) is none
}
