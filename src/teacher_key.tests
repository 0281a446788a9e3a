// By default a Rate counts 100,000 accounts, and has the rest share.
test "however many other accounts have used their tries, mine are left" {
  for number in 0..300_000 { _ = rate.spend(tries, "guesser {number}", 10) }
  expect rate.remaining(tries, "guesser 299999").n == 0
  for number in 0..100 { expect rate.remaining(tries, "teacher {number}").n == 10 }
}
