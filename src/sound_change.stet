// A sound change, such as "t becomes softer after a vowel and before a vowel", and what it does to
// a word.
import json { Json }
import ./sounds { Form, Group, Shift, Sound }

pub data SoundChange {
  sound: Pattern,
  becomes: Outcome,
  after: Context = :anything,
  before: Context = :anything,
}

pub SoundChange is Json

pub type Pattern = exactly(Sound) | any_of(Group)
pub type Outcome = replaced(Sound) | shifted(Shift) | dropped

// What has to be on one side of a sound. `:edge` is the start or the end of the word.
pub type Context = anything | edge | next_to(Pattern)

fn Pattern.matches(self, sound: Sound) -> Bool {
  match self {
    :exactly(wanted) => sound == wanted
    :any_of(group) => group.has(sound)
  }
}

fn Context.matches(self, neighbor: Sound?) -> Bool {
  match self {
    :anything => true
    :edge => neighbor is none
    :next_to(pattern) => neighbor is some(sound) and pattern.matches(sound)
  }
}

// What the change makes of one sound in a word, or none if it drops it.
fn SoundChange.outcome(self, previous: Sound?, sound: Sound, next: Sound?) -> Sound? {
  if not (@sound.matches(sound) and @after.matches(previous) and @before.matches(next)) {
    return sound
  }

  match @becomes {
    :replaced(other) => other
    :shifted(shift) => shift.of(sound)
    :dropped => none
  }
}

// The change acts on the whole word at once, so each sound is judged by the neighbors that it had
// beforehand. A word that would lose every sound is left as it is.
pub fn SoundChange.apply(self, form: [Sound]) -> Form {
  claim result == changed(self, form)
  claim result.size <= form.size
  claim result.is_empty() == form.is_empty()

  var kept = List<Sound>()
  for at, sound in form {
    invariant kept == changed_start(self, form, at) and kept.size <= at

    if @outcome(form.get(at - 1), sound, form.get(at + 1)) is some(new) { kept.push(new) }
  }

  if kept.is_empty() { copy form } else { kept }
}

// How a word is said by those who have adopted `changes`, in that order.
pub fn pronounce(original: [Sound], changes: [SoundChange]) -> Form {
  claim result == changed_in_turn(original, changes)
  claim result.size <= original.size
  claim result.is_empty() == original.is_empty()

  var form = copy original
  for change in changes { form = change.apply(form) }

  form
}

// ## Changes that would spoil the game
// Nothing can be undone, so one of these would leave the whole class with words like "hhhw".

// Whether it turns a vowel into a consonant, or the reverse.
pub fn SoundChange.is_unnatural(self) -> Bool {
  @becomes is :replaced(new)
    and Sound.all.any(sound => @sound.matches(sound) and not sound.can_become(new))
}

// Whether it merges or drops a whole group, in more places than there are words. A change at the
// edge of a word never does.
pub fn SoundChange.is_sweeping(self, speech: [Form]) -> Bool {
  claim result
    == (@sound is :any_of(_)
      and @becomes is not :shifted(_)
      and speech.sum(form => sounds_altered(form, changed(self, form))) > speech.size)

  if @sound is :exactly(_) or @becomes is :shifted(_) { return false }
  speech.sum(form => @count_altered(form)) > speech.size
}

// How many of a word's sounds the change replaces or drops.
fn SoundChange.count_altered(self, form: [Sound]) -> Size {
  claim result == sounds_altered(form, changed(self, form))

  var altered = 0
  for at, sound in form {
    invariant if altered == 0 { changed_start(self, form, at) == form[..at] }
    invariant if @becomes is :dropped {
      altered == at - changed_start(self, form, at).size
    } else {
      changed_start(self, form, at).size == at
        and altered == range_list(0, at)
          .count(done => form.get(done) != changed_start(self, form, at).get(done))
    }

    if @outcome(form.get(at - 1), sound, form.get(at + 1)) != sound { altered += 1 }
  }

  // A word that would lose every sound stays as it is.
  if @becomes is :dropped and altered == form.size { 0 } else { altered }
}

// ## What the claims compare with
// These share nothing with the code above, apart from the tables of groups and shifts.

spec fn is_at(pattern: Pattern, form: [Sound], at: Int) -> Bool {
  0 <= at < form.size and match pattern {
    :exactly(sound) => form[at] == sound
    :any_of(group) => group.has(form[at])
  }
}

spec fn holds_at(context: Context, form: [Sound], at: Int) -> Bool {
  match context {
    :anything => true
    :edge => at == -1 or at == form.size
    :next_to(pattern) => is_at(pattern, form, at)
  }
}

spec fn acts_at(change: SoundChange, form: [Sound], at: Int) -> Bool {
  is_at(change.sound, form, at)
    and holds_at(change.after, form, at - 1)
    and holds_at(change.before, form, at + 1)
}

// What becomes of the first `count` sounds of a word.
spec fn changed_start(change: SoundChange, form: [Sound], count: Int) -> [Sound] {
  if not 0 < count <= form.size { return [] }
  earlier = changed_start(change, form, count - 1)
  at = count - 1
  if not acts_at(change, form, at) { return earlier + [form[at]] }
  match change.becomes {
    :replaced(other) => earlier + [other]
    :shifted(shift) => earlier + [shift.of(form[at])]
    :dropped => earlier
  }
}

pub spec fn changed(change: SoundChange, form: [Sound]) -> [Sound] {
  kept = changed_start(change, form, form.size)
  if kept.size == 0 { form } else { kept }
}

// How many of a word's sounds have gone or been replaced, going only by how it's said afterward.
spec fn sounds_altered(was: [Sound], now: [Sound]) -> Int {
  if now.size != was.size { return was.size - now.size }
  range_list(0, was.size).count(at => was.get(at) != now.get(at))
}

// The latest change acts on what all the earlier ones have produced.
pub spec fn changed_in_turn(original: [Sound], changes: [SoundChange]) -> [Sound] {
  latest = changes.last() else return original
  changed(latest, changed_in_turn(original, changes[..changes.size - 1]))
}

// ## How players write a change

pub Pattern is Shown {
  fn text(self) -> Text {
    match self {
      :exactly(sound) => "{sound}"
      :any_of(group) => copy group.name
    }
  }
}

pub Pattern is FromText {
  misfit = "must be a sound or a group from GET /sounds"

  fn read(text: Str) -> Pattern? {
    if Group.from_name(text) is some(group) { return :any_of(group) }
    :exactly(try Sound.read(text))
  }
}

pub Outcome is Shown {
  fn text(self) -> Text {
    match self {
      :replaced(sound) => "{sound}"
      :shifted(shift) => copy shift.name
      :dropped => "nothing"
    }
  }
}

pub Outcome is FromText {
  misfit = "must be nothing, or a sound or a shift from GET /sounds"

  fn read(text: Str) -> Outcome? {
    if text == "nothing" { return :dropped }
    if Shift.from_name(text) is some(shift) { return :shifted(shift) }
    :replaced(try Sound.read(text))
  }
}

pub Context is Shown {
  fn text(self) -> Text {
    match self {
      :anything => "anything"
      :edge => "edge"
      :next_to(pattern) => "{pattern}"
    }
  }
}

pub Context is FromText {
  misfit = "must be anything, edge, or a sound or a group from GET /sounds"

  fn read(text: Str) -> Context? {
    if text == "anything" { return :anything }
    if text == "edge" { return :edge }
    :next_to(try Pattern.read(text))
  }
}
