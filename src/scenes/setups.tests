// The games that the scenes set up. Begin with one of the two cities here and name what differs, as
// in `Setup { ..rivertown, nights: 1 }`.
import json { Json }

// The body of a `POST /games`. A field that's none is left out, so the server's default applies.
// Its types are looser than the server's, so that it can hold a mistake.
pub data Setup is Json {
  title: Text,
  words: List<Word>,
  neighborhoods: List<Text>,
  contacts: List<Tie>,
  launches_each: Int? = none,
  resists_each: Int? = none,
  nights: Int? = none,
  nightly: Bool? = none,
  time_zone: Text? = none,
  teacher_key: json.RawJson? = none,
}

pub data Word { meaning: Text, form: Text }
pub data Tie is Json { between: (Text, Text), amount: Int }

const sample_file: Str = embed "../../samples/rivertown.json"
const sample = json.try_decode<Setup>(sample_file) else panic("the sample is a setup")

// The sample game, with no midnights.
pub const rivertown = Setup { ..sample, nightly: false }

// A game that's small enough to write out all of its speech, and that has midnights. The Docks and
// the Market mix every day, and the Hill meets the Market half as much.
pub const hamlet = Setup {
  title: "Hamlet",
  words: [
    Word { meaning: "river", form: "pata" },
    Word { meaning: "bread", form: "pada" },
    Word { meaning: "night", form: "kiti" },
    Word { meaning: "song", form: "lumos" },
  ],
  neighborhoods: ["Docks", "Market", "Hill"],
  contacts: [tie("Docks", "Market", 100), tie("hill", "market", 50)],
  launches_each: 2,
  nights: 4,
  nightly: true,
  time_zone: "Europe/Paris",
}

pub fn tie(a: Str, b: Str, amount: Int) -> Tie { Tie { between: (a, b), amount } }

// The meanings of these words are w0, w1 and so on.
pub fn word_list(spellings: Str) -> List<Word> {
  forms = spellings.words().list()
  List.filled_by(forms.size, at => Word { meaning: "w{at}", form: forms[at] })
}

// The same setup, with another form for one of its words.
pub fn Setup.saying(self, meaning: Str, form: Str) -> Setup {
  words = @words.map(word => if word.meaning == meaning { Word { meaning, form } } else { word })
  Setup { ..self, words }
}

pub fn Setup.json(self) -> Text { json.encode(self) }
