# Reviews

## 2027-01-07, at 2aa5734

**No bug found.**

### What was tried, on the built server
- 864 random games against a separate model of the rules. They mixed joins, removals, closing, launches, previews, resists, contacts, forecasts with and without `?resist=`, nights and results, with 58 kills. Every reply agreed.
- A real midnight in Asia/Yangon while the teacher kept setting a contact, and the same midnight with the server down. Each passed one generation, and a forecast from before it came true.
- Strangers, wrong keys, repeats (also after a kill, and by a removed player), 61 joins for 60 seats, 30 copies of one launch or night at once, and a second server on the same data.
- Odd names, time zones, amounts, numbers and bodies, and README.md's examples.
- The largest game, with all 60 players acting at once. The slowest were 60 reads of the neighborhoods (8 s in all) and 60 resists (6 s). Deleting an account with seats in 200 games of 600 launches took 1.4 s.
- A full memory, and a data file cut short.

### Known gaps that could hurt a user, for the owner to decide
Each was seen. README.md or NOTES.md names all but the last.
1. **With the default settings, a full class can't win.** In five Rivertown games of 24 players, each launching the best of 40 random previews, none of the 120 met their goal. README.md advises `launches_each` 1, but the default is 3. Should it be lower?
2. **With no `TEACHER_KEY`, a stranger can stop every class.** With 256 MiB of memory, nine accounts filled the server in about 20 s, and another class's launch then got 507. Should the server need a key?
3. **Guesses at the key aren't limited.** One account made 5,000 in under 2 s.
4. **A student with the code can take every seat.** 60 accounts from one address filled an open game, and the next student got "This game is full." Each such account has its own launches and resists, and the teacher has to remove them one by one.
5. **A city of two with a contact of 100 deals a goal that everyone can guess, and that a night undoes.** A score of 66 after a launch was 0 the next day. The setup gives no warning.
6. **One launch can merge short words for good.** `consonant` to `h` turned *pa*, *ta* and *ka* all into *ha*.
7. **A player who deletes their account drops out of the results,** even after the game is over. The teacher sees no sign that they played.
8. **A late joiner can be shown launches that they can't make.** In a game with 600 launches, a newcomer had `launches_left` 10, and their launch got 409.
9. **A forecast can show `heard` 100, `resisted` false and `arrives` false,** with no reason given, once the road has closed. This is NOTES.md's open question.
10. **A data file that's cut short after a kill is opened as far as it goes.** With its last quarter gone, the server started with two of five games, and only its log said that something was torn. After a clean stop, it refused to start. That's the store's way, but README.md doesn't mention backups.
