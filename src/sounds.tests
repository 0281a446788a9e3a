fn shifted(shift: Shift, spelling: Str) -> Text {
  spell(
    (read_form(spelling) else panic("a test's word is spelled well")).map(sound => shift.of(sound))
  )
}

fn members(group: Group) -> Text { spell(Sound.all.filter(sound => group.has(sound))) }

test "a form reads back as it's spelled" (form: Form) { expect read_form(spell(form)) == form }

test "every plain letter is a sound, and nothing but a sound is read" {
  expect read_form("abcdefghijklmnopqrstuvwxyz") is not none
  expect read_form("ɡa") == read_form("ga")
  expect read_form(each("Pata", "pa ta", "pá", "p4")) is none
}

test "the groups have the sounds that a linguist would expect" {
  expect members(:vowel) == "iyeøɛæəauoɔ"
  expect members(:front_vowel) == "iyeøɛæ" and members(:back_vowel) == "uoɔ"
  expect members(:consonant) == "pbtdckgqʔfvθðszʃʒxɣhmnɲŋlrwj"
  expect members(:voiced_consonant) == "bdgvðzʒɣmnɲŋlrwj"
  expect members(:voiceless_consonant) == "ptckqʔfθsʃxh"
  expect members(:stop) == "pbtdckgqʔ" and members(:fricative) == "fvθðszʃʒxɣh"
  expect members(:nasal) == "mnɲŋ" and members(:liquid) == "lr" and members(:glide) == "wj"
}

test "a shift moves a sound one step, or leaves it" {
  expect shifted(:softer, "ptkbdgvszma") == "bdgvðɣwzrma"
  expect shifted(:voiced, "ptkfθsʃxbha") == "bdgvðzʒɣbha"
  expect shifted(:voiceless, "bdgvðzʒɣpma") == "ptkfθsʃxpma"
  expect shifted(:higher, "aɛeiɔout") == "ɛeiiouut"
  expect shifted(:lower, "ieɛæuoɔat") == "eɛæaoɔaat"
}
