# How the City Talks

This is an HTTP service for a classroom game about how accents form. A teacher supplies an invented word list, and says how much contact the neighborhoods have. Players launch sound changes where they live. Each night a generation passes and the changes spread, and each player has a private goal of being distinctive yet understood.

## Running the server

    stet build && tmp/main

It listens on 127.0.0.1:8080 and saves its data in data/. `HOST`, `PORT` and `DATA` change those, and `HOSTS` lists the names that it answers to.

**Set `TEACHER_KEY` wherever strangers or students can reach the server.** Without it, anyone who signs up can fill the server with games, and stop other classes' launches. With it, making a game takes that key, and nothing else does. The server won't start if it's empty or has fewer than 12 characters.

Each account has ten tries at the key. A wrong or missing key uses one, and one comes back each hour, up to ten. With none left, that account's `POST /games` gets 429 with `Retry-After`, even with the right key. The right key neither uses a try nor gives any back, and a restart forgets the counts. Each new account has its own tries, and anyone may sign up, so still choose a key that's hard to guess.

**A password can't be changed or reset,** by its owner, a teacher or whoever runs the server. A teacher who forgets theirs can't log in to run their games or see the results. A student who forgets theirs needs a new account, and the teacher should remove the old one from the game.

## A class's game, from start to results

These examples use curl and jq. Run them in order, in one shell and from this folder, while a new server with no key is running. "The rules" below explains each step more fully.

**1. Make the game.** Tess signs up, and makes a game from the sample, Rivertown. A generation usually passes at each midnight, but she chooses three nights that she'll call herself. On a server with a key, she would add `teacher_key` too.

    url=http://127.0.0.1:8080
    sign_up() { curl -s $url/signup --json '{"name": "'$1'", "password": "a long password"}' | jq -r .token; }
    tess="Authorization: Bearer $(sign_up tess)"

    made=$(jq '. + {nights: 3, nightly: false}' samples/rivertown.json | curl -s $url/games -H "$tess" --json @-)
    game=$url/games/$(echo "$made" | jq -r .id)
    code=$(echo "$made" | jq -r .code)

**2. Seat the class.** She puts the code on the board. Ann joins the Docks, and Bob joins the Market. Tess then closes the game, so that nobody can join again with a second account, and checks the list of players in the reply.

    ann="Authorization: Bearer $(sign_up ann)"
    bob="Authorization: Bearer $(sign_up bob)"
    curl -s $url/join -H "$ann" --json '{"code": "'$code'", "neighborhood": "Docks"}' | jq -c .players
    curl -s $url/join -H "$bob" --json '{"code": "'$code'", "neighborhood": "Market"}' | jq -c .players
    curl -s -X PUT $game/joining -H "$tess" --json '{"open": false}' | jq -c .players

**3. Read your goal.** Each player is dealt one at random. Ann has to make six of her twelve words differ from a rival neighborhood's, while another neighborhood still understands ten. Her score is 0, since everyone talks alike so far.

    curl -s $game/goal -H "$ann" | jq -c .goal

**4. Launch a change.** Ann previews a softening of stops between vowels, and then launches it. The Docks now say *pada* for "river", and her score is 100 for as long as her rival doesn't catch up.

    change='{"sound": "stop", "becomes": "softer", "after": "vowel", "before": "vowel"}'
    curl -s $game/preview -H "$ann" --json "$change" | jq -c '.words[]'
    curl -s $game/changes -H "$ann" --json "$change" | jq -c .reached

**5. Look ahead, and resist.** Bob's forecast says that change 1 arrives in the Market tonight. He asks what would happen if he resisted it, and then does.

    curl -s $game/forecast -H "$bob" | jq -c '.incoming[] | {number, heard, arrives}'
    curl -s "$game/forecast?resist=1" -H "$bob" | jq -c '.incoming[] | {number, heard, arrives}'
    curl -s -X PUT $game/resistances/1 -H "$bob" | jq -c '{resisting, resists_left}'

**6. Pass a night.** Tess ends the first generation. The Market has held out, so everywhere but the Docks still says *pata*.

    curl -s $game/nights -H "$tess" --json '{"generation": 1}' | jq .generation
    curl -s $game/neighborhoods -H "$ann" | jq -c '.neighborhoods[] | {name, river: .words[0].form, sound_alike}'

**7. Play on.** Bob gives up, and Tess opens a bridge from the Docks to the Hill. The Market adopts the change on the second night, and the Hill on the third.

    curl -s -X DELETE $game/resistances/1 -H "$bob" | jq -c .resisting
    curl -s -X PUT $game/contacts -H "$tess" --json '{"between": ["Docks", "Hill"], "amount": 50}' | jq -c '.contacts[]'
    curl -s $game/nights -H "$tess" --json '{"generation": 2}' | jq .generation
    curl -s $game/nights -H "$tess" --json '{"generation": 3}' | jq .nights_left
    curl -s $game/changes -H "$ann" | jq -c '.changes[0].reached[]'

**8. See the results.** Now that the game is over, Tess can see everyone's goal and score. Each scores 100 if their rival was the Orchards, which the change never reached, and 0 if it was the Hill. A player who has been removed, or has deleted their account, isn't listed.

    curl -s $game/results -H "$tess" | jq -c '.players[] | {name, rival: .goal.distinctive.from, score: .goal.score}'

## The rules

**Goals.** Each player is dealt a rival neighborhood and an audience. Half of their words have to differ from the rival's, and the audience has to understand four in five. A listener takes a word for the nearest of their own, if no other is as near and at least half of the sounds match, so they never make out a word that has a twin in their own speech. The score, out of 100, is the weaker of the two halves.

**The deal.** The rival is any other place whose contact with the player's is under 100, including those with no contact. The audience is any third place, or the rival in a city of two. When you draw a city, mind two limits:
- A place whose contact with every other is 100 is dealt any of them. That rival catches each of its changes overnight, so its players may have no way to win.
- A small city has so few goals that classmates can guess one. In a city of two there's one goal for each place, and in a city of three at most two. In any city, they can tell the rival of a place whose contact is 100 with all of the others but one.

**Words** are written with one IPA letter for each sound: a to z, and ʔ θ ð ʃ ʒ ɣ ɲ ŋ ø ɛ æ ə ɔ. No change can part two words that sound the same, so at most a fifth of the teacher's list may sound like another word in it. A list with more gets 400, which says how many do and how many may, and names two. During play, words may merge without limit.

**A change** has up to four fields. `GET /sounds` lists what's in each group, and what each shift does.

| Field | Takes |
|-|-|
| `sound` | A letter, or a group such as `vowel`, `stop` or `nasal` |
| `becomes` | A letter, `nothing`, or a shift: `softer`, `voiced`, `voiceless`, `higher` or `lower` |
| `after`, `before` | What has to be on its left, and on its right: a letter, a group, the word's `edge`, or by default `anything` |

A player may launch one change in a generation, and just one in a game unless the teacher allows more. Their own neighborhood adopts it at once.

**For a big class, leave `launches_each` at 1.** With more, a full class wears its words down until nobody is understood. In the simulated Rivertown classes of 24 in src/teaching.tests, 12% meet their goal with one launch each, and under 1% with three.

**Spreading.** Contact is a number from 0 to 100, and goes both ways. Each day, a neighborhood hears a change from every place that has it, by the amount of their contact. It adopts the change on the night that the total reaches 100. So a contact of 100 takes one night, and one of 25 takes four. There's no chance in it, so a class can work out why a change arrived when it did.

**Colliding.** A neighborhood's changes apply in the order that it adopted them. If t softens before final vowels are lost, *pata* ends up as *pad*. The other way round, it's *pat*.

**Resisting.** A player has two resists in a game, unless the teacher says otherwise, and none in a game that was saved before there was resisting. Each keeps one change out of their own neighborhood, whether or not it has been heard there yet, and uses no launch. While anyone there resists a change, the neighborhood doesn't adopt it or pass it on. It may still reach others by another way, and a second launch of the same change isn't held back.

The neighborhood goes on hearing it. So once its last resister gives up or loses their seat, it's adopted on the first night that its total is at least 100 and a place in contact has it. Nothing is refunded, and resisting it again costs another. The class sees what each place resists, but isn't told who resists it, or how many do.

**The forecast** shows a player what the next night would bring if nobody did anything more: the changes that are `incoming`, the `words` that would change at home, and their `goal` after the whole city's night. With `?resist=N`, it shows the same as if they also resisted change N, and costs nothing. Any other name in its query gets 400, with the first such name as its `field`.

**Bridges and closed roads.** The teacher may set any pair's contact until the game is over, even if it's closed or paused. An amount of 0 closes their road. The two names may be in either order and any case. Today counts at the amount that stands when the night comes, and each earlier day keeps the amount that it had, even if that was a typing mistake.

Closing a road takes away nothing that was heard or adopted, but nothing more arrives by it. A change whose total has reached 100 waits until a place in contact has it, and is caught from one of those. Players keep their goals, and a newcomer is dealt one by the contacts as they then stand.

## Routes

Send the token from `/signup` or `/login` as a bearer token. An error is `{"error", "message"}`, with the `field` if one is at fault. A write that repeats an `Idempotency-Key` header is only done once. The repeat gets the same reply, or 409 `already_done` if that wasn't kept.

| Route | Who | What it does |
|-|-|-|
| `POST /signup`, `POST /login` | anyone | Takes `name` and `password` |
| `GET /sounds`, `GET /healthz` | anyone | Lists the sounds, or says that the server is up |
| `POST /logout`, `DELETE /me` | a member | Ends the session, or the account. That may need the `password`, and changes the code of each game that they played |
| `POST /games` | a member | Makes a game that they teach, as in samples/rivertown.json. It also takes `nights` (10), `launches_each` (1, from 1 to 10), `resists_each` (2, from 0 to 10), `time_zone` ("UTC") and `nightly` (true). If the server has a key, `teacher_key` has to be exactly that, or it's 403 `not_a_teacher`, and 429 once the account has no tries left |
| `POST /join` | a member | Takes the teacher's `code`, and optionally a `neighborhood`. A closed game gives 409 `closed` |
| `GET /games` | a member | Lists their games |
| `GET /games/:id` | the class | The generation, contacts, players, allowances and whether it's `open`. The teacher also gets the `code` |
| `GET /games/:id/neighborhoods` | the class | Each one's adopted and `resisted` changes, its words, and those that sound alike |
| `GET /games/:id/changes` | the class | Each change, and when and from where it reached each place |
| `POST /games/:id/changes` | a player | Launches a change |
| `POST /games/:id/preview` | a player | Shows what a change would do to their words and their goal |
| `GET /games/:id/goal` | a player | Their goal, their progress, which words are misheard, what they're `resisting`, and their `resists_left` |
| `PUT /games/:id/resistances/:number` | a player | Resists a change, and replies with their goal page. A repeat costs nothing. It may get 409 `already_adopted` or `no_resists_left` |
| `DELETE /games/:id/resistances/:number` | a player | Gives up their own resistance, if they have one, and replies with their goal page |
| `GET /games/:id/forecast` | a player | What the next night would bring, optionally with `?resist=N`. Each incoming change has its `number`, `change`, `heard`, `resisted` and `arrives` |
| `POST /games/:id/nights` | the teacher | Ends the current `generation` without waiting for midnight |
| `PUT /games/:id/schedule` | the teacher | Pauses or resumes the midnights, by `nightly` |
| `PUT /games/:id/joining` | the teacher | Closes the game to new players, or opens it again, by `open`. A game starts open |
| `PUT /games/:id/contacts` | the teacher | Sets the `amount` of contact, from 0 to 100, `between` two neighborhoods, and replies with the game's page. It may get 409 `game_over` or `night_is_falling` |
| `GET /games/:id/results` | the teacher | Everyone's goal, score and resistances, once the game is over |
| `DELETE /games/:id/players/:name` | the teacher | Removes a player, and changes the code |
| `DELETE /games/:id` | the teacher | Deletes the game |

A game may have 250 words of 20 sounds, 20 neighborhoods, 60 players with 10 launches and 10 resists each, and 100 nights. At that size, the neighborhoods took 0.4 s to read on our machine, a forecast 0.2 s, and the results 3 s. Resisting or giving up took 0.13 s, and the server's other writes wait for that. slow/largest.stet plays such a game.

## Backing up and restoring

Everything is in the data folder, and the server makes no backups by itself. Its log goes on saying that it knows of none, even after you make one this way.

To back up, stop the server with Ctrl-C or SIGTERM, so that the files don't change as they're copied. Then copy the whole folder to a name that isn't in use, and start the server again:

    cp -a data ../city-backup

Keep the copy on another disk, and keep it private, since it holds the players' goals and everyone's password hashes.

To restore it, stop the server, set the current folder aside, and copy the backup into its place. Then start the server:

    mv data ../city-data-before-restore
    cp -a ../city-backup data

Every game and account is then as it was at the backup, so later moves are lost and accounts that were deleted since come back. The server makes up each midnight since the backup as soon as it starts, as it does after any time that it's down. That may end a game, so a teacher should pause the midnights before a long stop.

## What's proved, and what's only tested

The proofs cover calls that don't panic, and take the store and the libraries for time zones and names on trust. "No write" marks a rule that's proved for every route and job, and checked again at each write. The other proofs are about the code that works an answer out.

So for every rule, tests alone cover that a route reads the request rightly, gives it to the proved code for the real caller, and saves and sends the whole answer. They alone cover which reason a refusal gives, requests that come at the same moment, and crashes and full disks.

The numbers are those of the rules in NOTES.md.

1. **Words.** It's proved that a neighborhood's words are the originals with its changes applied in order, and that no write undoes or reorders a history. That a game starts with the teacher's words is only tested, as are the groups, the shifts and the spelling.
2. **Spreading.** It's proved that a place catches a change exactly when it has heard 100 of it, a place in contact has it, and nobody at home resists it. That a game starts with the teacher's contacts is only tested, as is the list of where each change has reached.
3. **Scores.** It's proved that progress is as "Goals" says, whatever the original words were, and that the results show every player as their own page does. The preview, and the names and meanings beside the counts, are only tested.
4. **Sound-alikes.** It's proved that words are grouped exactly when their forms are the same. That different forms are spelled differently is only tested.
5. **Privacy.** It's proved that the check on access passes only a game's teacher and players, and that no reply about a game depends on anyone else's goal, except what the teacher reads once it's over. For `GET /games`, making a game and the removals, that's only tested. So is that every route keeps outsiders out, and that a newcomer's goal says nothing of a classmate's. Nothing covers how long a reply takes, and a goal can be guessed in a small city.
6. **Nights.** No write passes more than one generation, or passes one unless it's midnight or the teacher asks. A midnight that has come stays due until its generation passes. That the job runs at midnight, and makes up those that it missed, is only tested.
7. **Allowances.** No write launches or resists away from home or over the allowance, launches twice in a generation, or gives anything back to a player who leaves and joins again. Which changes are unnatural is only tested, as are the counts that a page shows. An allowance belongs to an account, so until the game is closed, a student who has the code can get another with a second account. The teacher's list shows both only while both exist.
8. **Rivals.** No write deals a rival whose contact with the player's place is 100, unless every other place's is. That the audience is a third place, and that every such goal can be dealt, is only tested. A goal stays even if the teacher later raises that contact to 100.
9. **Closing.** No write seats anyone in a closed game, or lets anyone but its teacher open or close it. That the teacher's other requests leave it closed is only tested.
10. **The key.** It's proved that adding a game takes a check, which on a server with a key passes only that key, and that a key is judged only if the account has a try. Reading `TEACHER_KEY`, counting the tries, and keeping the key out of replies, logs and saved data are only tested. Someone with more accounts has more tries.
11. **Resisting.** No write has a place adopt a change that's resisted there, and none ends a resistance unless its player asks or loses their seat. The lists of resistances are only tested, as is that the class isn't told who resists. Where one player lives alone, the class can tell.
12. **Forecasts.** It's proved that a plain forecast's arrivals, words and goal come true if nobody acts before the night. All that a query does, including `?resist=N`, is only tested.
13. **Contacts.** No write changes a contact unless the teacher asks while the game is in play, or changes that of a day that has passed. It's proved that setting one pair's changes no other's. The list on the game's page is only tested.
14. **Word lists.** No write makes a game unless four in five of its words sound like no other. The refusal's wording is only tested, as is that an older game with more words alike plays on. Neither this rule nor rule 8 promises that a goal can be met, since that depends on the words and on what classmates launch.
15. **Sweeping changes.** It's proved that a change is too sweeping exactly when it replaces or drops a group, and alters more sounds at home than there are words.

The limits of 200 games for a member, and of 60 players and 600 launches in a game, are checked at every write and aren't proved. A game that holds 600 launches refuses another, even from a player who has one left.
