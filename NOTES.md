# Notes

## Open questions about the spec
None.

## Rules that must always hold
1. My neighborhood says each word exactly as its adopted changes produce it, in the order that it adopted them. Nothing that it has adopted is ever undone, repeated or reordered.
2. A change reaches my neighborhood only if one of us launched it, or from a place that we have contact with on that night and that already had it. It never arrives by a road that has since closed, however much we heard by that road.
3. No accent scores better for staying close to the original words.
4. The words that are listed as sounding alike are exactly those that do.
5. My classmates never see my goal, and nobody outside the class sees our game.
6. Each night passes exactly one generation, even if the server restarts or the teacher clicks twice.
7. Nobody gets more launches than I do, or launches in a neighborhood that isn't theirs.
8. I'm never dealt a rival that catches my changes overnight from my own neighborhood, if there's any other place to deal.
9. While my game is closed nobody gets a seat in it, and only I can open it.
10. On a server with a key, nobody makes a game without it.
11. While I resist a change, my neighborhood never adopts it, and no classmate can end my resistance.
12. Nobody gets more resists than I do, or resists in a neighborhood that isn't theirs.
13. If nobody acts in between, my forecast is exactly what the night brings.
14. Only I, the teacher, can change my city's contacts.
15. Setting one pair's contact changes no other pair's.
16. No new game begins with so many words alike that its goals can't be met.
17. Guesses at the key are limited, even when they're sent all at once, and nobody else's guesses lock me out.
18. A change is too sweeping only by what it really does to our words.

## Other rules that a user would notice
- A change acts on a whole word at once, so it never acts on its own results. If it would drop every sound of a word, that word stays as it is.
- Spread has no chance in it, so a class can work out why a change arrived when it did.
- Changes that arrive on the same night are adopted in the order that they were launched.
- A neighborhood adopts a change and passes it on, even if it alters none of the words there. It may be resisted all the same.
- Two launches of the same change are two changes, so a sound may shift twice.
- A launch is refused, and costs nothing, if it alters no word at home.
- So is one that turns a vowel into a consonant or the reverse, except among i, y, u, j and w.
- So is one that merges or drops a whole group in more places than there are words. Only sounds that really change or go count, so those of a word that stays as it is don't. Shifts and single sounds have no such limit, and very short words have no more protection: one launch may turn *pa*, *ta* and *ka* all into *ha*.
- A preview is refused for those three reasons too, but works when the player has no launch to make, even after the game.
- Resisting a change that a neighbor already resists costs a resist too, since either of them may give up.
- Giving up a change that's adopted at home, or that only a neighbor resists, gets 200 and does nothing.
- A change's number is written in digits alone. Anything else gets 404, including an empty `?resist=`.
- A name in a forecast's query is read after its escapes, so `%72esist` is `resist`. A value with no name, as in `?=1`, gets 400 with no `field`. An unknown name comes after an outsider's 404 and the teacher's 403, and before `game_over` or anything about the number.
- Once the game is over, a forecast gets `game_over` whatever `?resist=` names. While a midnight's generation is waiting to pass, it shows that night.
- Resistances still stand after the last night, so the pages and the results show them.
- Each goal that a place may be dealt is as likely as the others, and neighbors may be dealt the same one.
- If an audience still has the original words, staying near them helps a player to be understood. That doesn't break rule 3, since any words that the audience had would do the same.
- Only the position after the last night counts. A goal that was met earlier can be lost.
- A word list with too many words alike is refused only if the setup has no other mistake. A game that was saved with such a list plays on. A listener never makes out a word that has a twin in their own speech.
- The words and the neighborhoods can't be edited once the game is made. Places that aren't listed together have no contact.
- A day that has passed keeps the contact that stood on its night. So a new bridge adds nothing for earlier days, and closing a road takes away nothing that was heard, even if the old amount was a typing mistake.
- A place that has heard 100 of a change, and lost contact with every place that has it, waits until a place in contact has it. A change is never `caught_from` a place with no contact that night, even if that's where it was heard the most.
- A goal stays even if a new contact of 100 lets its rival catch changes overnight. Rule 8 is about the deal.
- When a contact is set, an outsider's 404 and a player's 403 come before any mistake in the entry, and a bad amount comes before a bad name. The amount that already stands gets 409 whenever another would.
- Meanings, and neighborhoods' names, have to differ by more than case, and may have 80 characters.
- A night is midnight in the game's time zone, or the teacher's call. Midnights count from when the game is made, and still come on a day when the teacher has ended a generation. Those that the server misses are made up, and those in a pause aren't.
- Between midnight and the passing of its generation, usually a moment, a launch gets 409 `night_is_falling`. So does resisting or giving up, and a teacher who ends that generation or changes the schedule or a contact.
- Players may join until the game is closed or over. One who names no neighborhood goes to the emptiest. A teacher can't play in their own game.
- A game can be closed or opened even while a midnight's generation is waiting to pass. A join that it refuses as `closed` gets that whatever neighborhood it names.
- Anyone may sign up. A player is an account, so it's for the teacher to remove a student's second account, and to close the game.
- On a server with a key, `not_a_teacher` comes before any mistake in a game's setup, unless the body can't be read as JSON, and a `teacher_key` that isn't a string is a wrong key. On one without, the field may hold anything.
- An account with no tries left gets 429 before anything in its `POST /games` is looked at. With one left, a body that can't be read as JSON uses none.
- A repeat of a write that made a game needs the server's current key too, and a try left.
- The changes of a player who is removed, or deletes their account, stay in the city. Either way the game gets a new code, which they need to come back. A teacher who deletes their account deletes their games.
- A removed player who joins again chooses a neighborhood and is dealt a goal as a newcomer is, but the launches that they've made and the resists that they've spent still count. They resist nothing until they spend another.
- A member may be in 200 games. A game holds 600 launches, including those of players who have left.
- A member may use 5,000 idempotency keys in a day, and gets 429 for another. A reply of over 8 KiB isn't kept, so its repeat gets 409 `already_done`. So does a repeat of any earlier write by someone who has since lost a seat.
