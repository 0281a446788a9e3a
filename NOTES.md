# Notes

## Open questions about the spec
None.

## Rules that must always hold
1. My neighborhood says each word exactly as its adopted changes produce it, in the order that it adopted them. Nothing that it has adopted is ever undone, repeated or reordered.
2. A change reaches my neighborhood only if one of us launched it, or from a place that we have contact with on that night and that already had it. It never arrives by a road that has since closed, however much we heard by that road.
3. No accent scores better for staying close to the original words.
4. The words that are listed as sounding alike are exactly those that do.
5. My classmates never see my goal, and nobody outside the class sees our game.
6. Each night passes exactly one generation, even if the server restarts or the teacher clicks twice.
7. Nobody gets more launches or resists than I do, or uses one in a neighborhood that isn't theirs.
8. I'm never dealt a rival that catches my changes overnight from my own neighborhood, if there's any other place to deal.
9. While my game is closed nobody gets a seat in it, and only I can open it.
10. On a server with a key, nobody makes a game without it. Guesses at it are limited, even when they're sent all at once, and nobody else's guesses lock me out.
11. While I resist a change, my neighborhood never adopts it, and no classmate can end my resistance.
12. If nobody acts in between, my forecast is exactly what the night brings.
13. Only I, the teacher, can change my city's contacts, and setting one pair's changes no other pair's.
14. No new game begins with so many words alike that its goals can't be met.
15. A change is too sweeping only by what it really does to our words.

## Other rules that a user would notice

### Making a game
- Meanings, and neighborhoods' names, have to differ by more than case, and may have 80 characters.
- The words and the neighborhoods can't be edited once the game is made. Places that aren't listed together have no contact.
- A `POST /games` is refused for the first of these: no tries left at the key, a body that can't be read as JSON (which uses no try), a wrong key, a mistake in the setup, and too many words alike.
- On a server with a key, a `teacher_key` that isn't a string is a wrong key. On one without, the field may hold anything.

### Joining and leaving
- Players may join until the game is closed or over. One who names no neighborhood goes to the emptiest, and a join that's refused as `closed` gets that whatever neighborhood it names. A teacher can't play in their own game.
- The changes of a player who is removed, or deletes their account, stay in the city. A teacher who deletes their account deletes their games.
- A removed player who joins again chooses a neighborhood and is dealt a goal as a newcomer is, but the launches and resists that they've used still count. They resist nothing until they spend another.

### Goals
- Each goal that a place may be dealt is as likely as the others, and neighbors may be dealt the same one.
- If an audience still has the original words, staying near them helps a player to be understood. That doesn't break rule 3, since any words that the audience had would do the same.
- Only the position after the last night counts. A goal that was met earlier can be lost.

### Launching
- A change acts on a whole word at once, so it never acts on its own results. If it would drop every sound of a word, that word stays as it is.
- Two launches of the same change are two changes, so a sound may shift twice.
- A launch is refused, and costs nothing, for any of three faults in the change:
  - It alters no word at home.
  - It turns a vowel into a consonant or the reverse, except among i, y, u, j and w.
  - It's too sweeping: it merges or drops a whole group in more places than there are words, counting only the sounds that really change or go. Shifts and single sounds have no such limit, and one launch may turn *pa*, *ta* and *ka* all into *ha*.
- A preview is refused for those three faults too, but works when the player has no launch to make, even after the game.

### Nights
- A night is midnight in the game's time zone, or the teacher's call. Midnights count from when the game is made, and still come on a day when the teacher has ended a generation. Those that the server misses are made up, and those in a pause aren't.
- Between midnight and the passing of its generation, usually a moment, these get 409 `night_is_falling`: launching, resisting, giving up, ending that generation, and setting the schedule or a contact. The game can still be closed or opened, and a forecast shows the night that's waiting.
- Changes that arrive on the same night are adopted in the order that they were launched. Each is `caught_from` the place that it was heard from the most, among those in contact that night.
- A neighborhood adopts a change and passes it on, even if it alters none of the words there. It may be resisted all the same.

### Resisting and forecasts
- Resisting a change that a neighbor already resists costs a resist too, since either of them may give up.
- Giving up a change that's adopted at home, or that only a neighbor resists, gets 200 and does nothing.
- Resistances still stand after the last night, so the pages and the results show them.
- A change's number is written in digits alone. Anything else gets 404, including an empty `?resist=`.
- A name in a forecast's query is read after its escapes, so `%72esist` is `resist`. A value with no name, as in `?=1`, gets 400 with no `field`.
- A forecast is refused for the first of these: an outsider's 404, the teacher's 403, an unknown name in the query, `game_over`, and anything about the number.

### Setting a contact
- It's refused for the first of these: an outsider's 404, a player's 403, a bad amount, and a bad name. The amount that already stands gets 409 whenever another would.

### Limits and repeats
- A member may be in 200 games. A game holds 600 launches, including those of players who have left.
- A member may use 5,000 idempotency keys in a day, and gets 429 for another. A reply of over 8 KiB isn't kept, so its repeat gets 409 `already_done`. So does a repeat of any earlier write by someone who has since lost a seat.
- A repeat of a write that made a game needs the server's current key too, and a try left.
