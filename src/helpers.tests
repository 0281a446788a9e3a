// Short ways to write words, changes and times in tests.
import json
import time
import ./sound_change { SoundChange }
import ./sounds { Form }

pub fn form(spelling: Str) -> Form {
  sounds.read_form(spelling) else panic("a word is misspelled")
}

pub fn change(
  sound: Str,
  becomes: Str,
  after: Str = "anything",
  before: Str = "anything",
) -> SoundChange {
  written = json.object()
    .put("sound", sound)
    .put("becomes", becomes)
    .put("after", after)
    .put("before", before)
    .finish()
  json.try_decode<SoundChange>(written) else panic("a change is misspelled")
}

pub fn moment(text: Str) -> Moment { time.parse(text) else panic("a time is misspelled") }
