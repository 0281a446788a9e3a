# Reviews

## 2027-01-07, at 2aa5734

**No bug found.**

### What was tried, on the built server
- 864 random games against a separate model of the rules. They mixed joins, removals, closing, launches, previews, resists, contacts, forecasts with and without `?resist=`, nights and results, with 58 kills. Every reply agreed.
- A real midnight in Asia/Yangon while the teacher kept setting a contact, and the same midnight with the server down. Each passed one generation, and a forecast from before it came true.
- Strangers, wrong keys, repeats (also after a kill, and by a removed player), 61 joins for 60 seats, 30 copies of one launch or night at once, and a second server on the same data.
- Odd names, time zones, amounts, numbers and bodies, and README.md's examples.
- The largest game, with all 60 players acting at once. The slowest were 60 reads of the neighborhoods (8 s in all) and 60 resists (6 s). Deleting an account with seats in 200 games of 600 launches took 1.4 s.
- A full memory, and a data file cut short.

### Known gaps that could hurt a user, for the owner to decide
Each was seen. README.md or NOTES.md names all but the last.
1. **With the default settings, a full class can't win.** In five Rivertown games of 24 players, each launching the best of 40 random previews, none of the 120 met their goal. README.md advises `launches_each` 1, but the default is 3. Should it be lower?
2. **With no `TEACHER_KEY`, a stranger can stop every class.** With 256 MiB of memory, nine accounts filled the server in about 20 s, and another class's launch then got 507. Should the server need a key?
3. **Guesses at the key aren't limited.** One account made 5,000 in under 2 s.
4. **A student with the code can take every seat.** 60 accounts from one address filled an open game, and the next student got "This game is full." Each such account has its own launches and resists, and the teacher has to remove them one by one.
5. **A city of two with a contact of 100 deals a goal that everyone can guess, and that a night undoes.** A score of 66 after a launch was 0 the next day. The setup gives no warning.
6. **One launch can merge short words for good.** `consonant` to `h` turned *pa*, *ta* and *ka* all into *ha*.
7. **A player who deletes their account drops out of the results,** even after the game is over. The teacher sees no sign that they played.
8. **A late joiner can be shown launches that they can't make.** In a game with 600 launches, a newcomer had `launches_left` 10, and their launch got 409.
9. **A forecast can show `heard` 100, `resisted` false and `arrives` false,** with no reason given, once the road has closed. This is NOTES.md's open question.
10. **A data file that's cut short after a kill is opened as far as it goes.** With its last quarter gone, the server started with two of five games, and only its log said that something was torn. After a clean stop, it refused to start. That's the store's way, but README.md doesn't mention backups.

## 2027-01-07, at c979478

A second review, which looked where the first didn't. **It found one small bug.**

### The bug
**A launch is refused as too sweeping, though it's within the limit.**
- *Input:* a game whose four words are *o*, *pono*, *kuku* and *lima*. A player previews or launches `{"sound": "back_vowel", "becomes": "nothing"}`.
- *The right answer:* 200 for the preview and 201 for the launch, giving *pn* and *kk*. By NOTES.md, a word that would lose every sound stays as it is, and a change is too sweeping if it drops a group "in more places than there are words". This one drops four sounds in a list of four words.
- *What it did:* both got 409 `too_sweeping`. With *a* in place of *o*, the change drops the same four sounds, and is accepted. Dropping `vowel` from *ai*, *pa*, *ta* and *ki* is refused too, though that's three sounds.
- The player isn't charged, and nothing is lost.

### What else was tried
On the built server:
- Games saved by four earlier releases, each after a kill and after a clean stop. All 1,764 replies kept their values, and play went on. Each older release then refused the newer data, and left it whole.
- 130 rounds of twelve requests at once, in which accounts were deleted and players removed during joins, launches, resists and nights. No seat, game or resistance was left behind.
- Signing up with 40 odd names, and removing each that was allowed. Keys with quotes, accents, spaces and JSON escapes. Misspelled and doubled fields. 60 sign-ups and logins at once from one address, some with wrong passwords.
- The first midnight in 598 time zones, against Python's. 13 differed by an hour, but Python's data is 2025b and the server's is 2026f.
- A real midnight for over 2,000 games with the memory full. The 20 that were watched each passed one generation within 5 s.
- 200 resists or 100 reads at once by one player in the largest game, which held another class up by about 0.1 s. A teacher of 200 full classes deleted their account in 0.3 s.
- The data folder reached by a link, and moved, replaced, deleted or copied while in use, and a flipped bit in it. The server either worked or refused.

In simulation: 100 nights in five zones that change their clocks, a disk that's full for three days, and a clock that's set back or forward.

### More gaps that could hurt a user, for the owner to decide
Each was seen, and the numbers go on from the list above. README.md or NOTES.md names the rules behind 11 to 15.

11. **A word list can make the game unwinnable, with no warning.** With two pairs of Rivertown's twelve words alike from the start, a player was understood in 8 and needed 10. No change can part two such words.
12. **Nights that nobody could play still count, and can't be undone.** After three days with a full disk, a game went from generation 1 to 4 as soon as there was room. The teacher's pause had got 507. A clock that was 20 days fast for a minute ended a game.
13. **A new bridge can wipe out a score.** The teacher, who can't see goals, set a player's contact with their rival to 100. The score went from 100 to 0 that night.
14. **A student who deletes their account changes the code,** and a classmate who then types the one on the board gets `unknown_code`.
15. **A lone resister is known to the class,** from `resisted` and the list of players.
16. **`/healthz` says 200 while nothing can be saved,** as with a full disk or a deleted data folder.
17. **`?resists=1` or `?Resist=1` is ignored.** The forecast comes back as if nothing were resisted, although a misspelled field in a body gets 400.
18. **"Any case" doesn't cover Turkish.** `IŞIK` doesn't find the neighborhood `Işık`, nor `izmit` `İzmit`. The German meanings `Maße` and `Masse` are refused as listed twice.
19. **A group is judged unnatural by all of its sounds, and not by the words.** `front_vowel` to `j` before a vowel is refused where it would only turn *pia* into *pja*.

No route changes or resets a password, and a session ended after 30 days. So a teacher who forgets theirs in a long game can't get its results.
