// The sounds that words are made of, and the groups and shifts that a sound change can name.

pub type Kind = stop | fricative | nasal | liquid | glide | front_vowel | central_vowel | back_vowel

// Each sound is written as one letter, with its value in the International Phonetic Alphabet.
pub table Sound | letter: Char | kind: Kind     | is_voiced: Bool {
  p             | 'p'          | :stop          | false
  b             | 'b'          | :stop          | true
  t             | 't'          | :stop          | false
  d             | 'd'          | :stop          | true
  c             | 'c'          | :stop          | false
  k             | 'k'          | :stop          | false
  g             | 'g'          | :stop          | true
  q             | 'q'          | :stop          | false
  glottal_stop  | 'ʔ'          | :stop          | false
  f             | 'f'          | :fricative     | false
  v             | 'v'          | :fricative     | true
  theta         | 'θ'          | :fricative     | false
  eth           | 'ð'          | :fricative     | true
  s             | 's'          | :fricative     | false
  z             | 'z'          | :fricative     | true
  esh           | 'ʃ'          | :fricative     | false
  ezh           | 'ʒ'          | :fricative     | true
  x             | 'x'          | :fricative     | false
  gamma         | 'ɣ'          | :fricative     | true
  h             | 'h'          | :fricative     | false
  m             | 'm'          | :nasal         | true
  n             | 'n'          | :nasal         | true
  palatal_n     | 'ɲ'          | :nasal         | true
  eng           | 'ŋ'          | :nasal         | true
  l             | 'l'          | :liquid        | true
  r             | 'r'          | :liquid        | true
  w             | 'w'          | :glide         | true
  j             | 'j'          | :glide         | true
  i             | 'i'          | :front_vowel   | true
  y             | 'y'          | :front_vowel   | true
  e             | 'e'          | :front_vowel   | true
  slashed_o     | 'ø'          | :front_vowel   | true
  open_e        | 'ɛ'          | :front_vowel   | true
  ash           | 'æ'          | :front_vowel   | true
  schwa         | 'ə'          | :central_vowel | true
  a             | 'a'          | :central_vowel | true
  u             | 'u'          | :back_vowel    | true
  o             | 'o'          | :back_vowel    | true
  open_o        | 'ɔ'          | :back_vowel    | true
}

pub Sound is Shown {
  fn text(self) -> Text { "{@letter}" }
}

pub Sound is FromText {
  fn read(text: Str) -> Sound? {
    [letter] = text.char_list() else return none
    Sound.of_letter(letter)
  }
}

fn Sound.of_letter(letter: Char) -> Sound? {
  if letter == 'ɡ' { return :g }  // IPA keyboards type this look-alike, U+0261.
  Sound.all.first_where(sound => sound.letter == letter)
}

fn Sound.is_vowel(self) -> Bool { @kind is :front_vowel | :central_vowel | :back_vowel }

// Vowels and consonants only trade places where they meet, as i does with j and u with w.
pub fn Sound.can_become(self, other: Sound) -> Bool {
  @is_vowel() == other.is_vowel() or (@is_borderline() and other.is_borderline())
}

fn Sound.is_borderline(self) -> Bool { self is :i | :y | :u | :j | :w }

pub type Group =
  | vowel
  | front_vowel
  | back_vowel
  | consonant
  | voiced_consonant
  | voiceless_consonant
  | stop
  | fricative
  | nasal
  | liquid
  | glide

pub fn Group.has(self, sound: Sound) -> Bool {
  match self {
    :vowel => sound.is_vowel()
    :front_vowel => sound.kind is :front_vowel
    :back_vowel => sound.kind is :back_vowel
    :consonant => not sound.is_vowel()
    :voiced_consonant => not sound.is_vowel() and sound.is_voiced
    :voiceless_consonant => not sound.is_voiced
    :stop => sound.kind is :stop
    :fricative => sound.kind is :fricative
    :nasal => sound.kind is :nasal
    :liquid => sound.kind is :liquid
    :glide => sound.kind is :glide
  }
}

// One step along a path that sounds often take in real languages.
pub type Shift = softer | voiced | voiceless | higher | lower

// Returns `sound` itself if the shift has nowhere to take it.
pub fn Shift.of(self, sound: Sound) -> Sound {
  match self {
    :softer => softer(sound) else voiced(sound) else sound
    :voiced => voiced(sound) else sound
    :voiceless => voiceless(sound) else sound
    :higher => higher(sound) else sound
    :lower => lower(sound) else sound
  }
}

// A consonant that isn't listed here softens by gaining voice, as t does to d.
table softer(sound: Sound) -> Sound? {
  :b            => :v
  :d            => :eth
  :g            => :gamma
  :c            => :esh
  :q            => :glottal_stop
  :glottal_stop => :h
  :v            => :w
  :z            => :r
  :ezh          => :j
  else          => none
}

table voiced(sound: Sound) -> Sound? {
  :p     => :b
  :t     => :d
  :k     => :g
  :f     => :v
  :theta => :eth
  :s     => :z
  :esh   => :ezh
  :x     => :gamma
  else   => none
}

table voiceless(sound: Sound) -> Sound? {
  :b     => :p
  :d     => :t
  :g     => :k
  :v     => :f
  :eth   => :theta
  :z     => :s
  :ezh   => :esh
  :gamma => :x
  else   => none
}

table higher(sound: Sound) -> Sound? {
  :a or :ash => :open_e
  :open_e    => :e
  :e         => :i
  :slashed_o => :y
  :open_o    => :o
  :o         => :u
  else       => none
}

table lower(sound: Sound) -> Sound? {
  :i                        => :e
  :e                        => :open_e
  :open_e                   => :ash
  :y                        => :slashed_o
  :u                        => :o
  :o                        => :open_o
  :ash or :open_o or :schwa => :a
  else                      => none
}

// How a word is said.
pub type Form = List<Sound>

// Returns none if a letter isn't one of the sounds.
pub fn read_form(spelling: Str) -> Form? {
  var form = List<Sound>()
  for letter in spelling.chars { form.push(try Sound.of_letter(letter)) }
  form
}

pub fn spell(form: [Sound]) -> Text {
  var spelling = ""
  for sound in form { spelling.push_char(sound.letter) }
  spelling
}
