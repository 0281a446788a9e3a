// What a listener makes of a word that's said in another accent.
import ./sounds { Form, Sound }

// Returns which of their own words a listener takes `said` for: the nearest, if no other is as near
// and at least half of the sounds match.
pub fn hear(said: [Sound], own_words: [Form]) -> Size? {
  claim if result is some(at) { at < own_words.size }

  distances = own_words.map(own => distance(said, own))
  nearest = try distances.find_min_by(steps => steps)
  is_alone = distances.count(steps => steps == distances[nearest]) == 1
  is_close = 2 * distances[nearest] <= max(said.size, own_words[nearest].size)
  if is_alone and is_close { nearest } else { none }
}

// The fewest sounds that have to be added, dropped or replaced to turn one form into the other.
fn distance(a: [Sound], b: [Sound]) -> Int {
  // row[j] is the distance between b[..j] and the part of `a` that's done.
  var row = List.filled_by(b.size + 1, j => Int(j))
  for i, sound in a {
    var diagonal = replace(edit row[0], i + 1)
    for j, other in b {
      by_replacing = diagonal + if sound == other { 0 } else { 1 }
      diagonal = row[j + 1]
      row[j + 1] = min(by_replacing, min(row[j], diagonal) + 1)
    }
  }

  row[b.size]
}
