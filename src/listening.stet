// What a listener makes of a word that's said in another accent.
import ./sounds { Form, Sound }

// Returns which of their own words a listener takes `said` for: the nearest, if no other is as near
// and at least half of the sounds match.
pub fn hear(said: [Sound], own_words: [Form]) -> Size? {
  claim if result is some(at) { at < own_words.size }
  claim every at in 0..own_words.size { (result == at) == is_taken_for(said, own_words, at) }

  distances = own_words.map(own => distance(said, own))
  nearest = try distances.find_min_by(steps => steps)
  is_alone = distances.count(steps => steps == distances[nearest]) == 1
  is_close = 2 * distances[nearest] <= max(said.size, own_words[nearest].size)
  if is_alone and is_close { nearest } else { none }
}

// The fewest sounds that have to be added, dropped or replaced to turn one form into the other.
fn distance(a: [Sound], b: [Sound]) -> Int {
  claim result == apart(a, b)

  // row[j] is the distance between b[..j] and the part of `a` that's done.
  var row = List.filled_by(b.size + 1, j => Int(j))
  for i, sound in a {
    invariant every at in 0..=b.size { row[at] == edits(a, b, i, at) }

    var diagonal = replace(edit row[0], i + 1)
    for j, other in b {
      invariant row.size == b.size + 1 and diagonal == edits(a, b, i, j)

      by_replacing = diagonal + if sound == other { 0 } else { 1 }
      diagonal = row[j + 1]
      row[j + 1] = min(by_replacing, min(row[j], diagonal) + 1)
    }
  }

  row[b.size]
}

// ## What the claims compare with

// The textbook's edit distance, between the first `i` sounds of `a` and the first `j` of `b`.
spec fn edits(a: [Sound], b: [Sound], i: Int, j: Int) -> Int {
  decreases i + j

  if i <= 0 or j <= 0 { return max(i, j) }
  by_replacing = edits(a, b, i - 1, j - 1) + if a.get(i - 1) == b.get(j - 1) { 0 } else { 1 }
  min(by_replacing, min(edits(a, b, i - 1, j), edits(a, b, i, j - 1)) + 1)
}

spec fn apart(a: [Sound], b: [Sound]) -> Int { edits(a, b, a.size, b.size) }

// Whether the word at `at` is near enough to `said`, and nearer than every other.
pub spec fn is_taken_for(said: [Sound], own_words: [Form], at: Int) -> Bool {
  0 <= at < own_words.size
    and 2 * apart(said, own_words[at]) <= max(said.size, own_words[at].size)
    and every other, own in own_words {
      other == at or apart(said, own) > apart(said, own_words[at])
    }
}
