# How the City Talks

An HTTP service for a classroom game about how accents form. A teacher supplies an invented word list, and says how much contact the neighborhoods have. Players launch sound changes where they live. Each night a generation passes and the changes spread, and each player has a private goal of being distinctive yet understood.

## Running it

    stet build && tmp/main

It listens on 127.0.0.1:8080 and saves its data in data/. `HOST`, `PORT` and `DATA` change those, and `HOSTS` lists the names that it answers to.

**Set `TEACHER_KEY` wherever strangers or students can reach the server.** Without it, anyone who signs up can fill the server with games, and stop other classes' launches. With it, making a game takes that key, and nothing else does. The server won't start if it's empty or has fewer than 12 characters.

Each account has ten tries at the key. A wrong or missing key uses one, and one comes back each hour, up to ten. With none left, that account's `POST /games` gets 429 with `Retry-After`, even with the right key. The right key neither uses a try nor gives any back, and a restart forgets the counts. Each new account has its own tries, and anyone may sign up, so still choose a key that's hard to guess.

Here's a first day on a server with no key, with curl and jq:

    url=http://127.0.0.1:8080
    sign_up() { curl -s $url/signup --json '{"name": "'$1'", "password": "a long password"}' | jq -r .token; }
    teacher="Authorization: Bearer $(sign_up tess)"
    player="Authorization: Bearer $(sign_up ann)"

    made=$(curl -s $url/games -H "$teacher" --json @samples/rivertown.json)
    game=$url/games/$(echo "$made" | jq -r .id)
    curl -s $url/join -H "$player" --json "$(echo "$made" | jq '{code, neighborhood: "Docks"}')"

    curl -s $game/changes -H "$player" --json '{"sound": "t", "becomes": "softer", "after": "vowel", "before": "vowel"}'
    curl -s $game/nights -H "$teacher" --json '{"generation": 1}'
    curl -s $game/neighborhoods -H "$player" | jq -c '.neighborhoods[] | {name, sound_alike}'
    curl -s $game/goal -H "$player"

The Docks and the Market now say *pada* for both "river" and "bread". The Hill and the Orchards can still tell them apart.

## The game

**Words** are written with one IPA letter for each sound: a to z, and ʔ θ ð ʃ ʒ ɣ ɲ ŋ ø ɛ æ ə ɔ. No change can part two words that sound the same, so at most a fifth of the teacher's list may sound like another word in it. A list with more gets 400, which says how many do and how many may, and names two. During play, words may merge without limit.

**A change** has up to four fields. `GET /sounds` lists what's in each group, and what each shift does.

| Field | Takes |
|-|-|
| `sound` | A letter, or a group such as `vowel`, `stop` or `nasal` |
| `becomes` | A letter, `nothing`, or a shift: `softer`, `voiced`, `voiceless`, `higher` or `lower` |
| `after`, `before` | What has to be on its left, and on its right: a letter, a group, the word's `edge`, or by default `anything` |

A player may launch one change in a generation, and just one in a game unless the teacher allows more. Their own neighborhood adopts it at once.

**Spreading.** Contact is a number from 0 to 100, and goes both ways. Each day, a neighborhood hears a change from every place that has it, by the amount of their contact. It adopts the change on the night that the total reaches 100. So a contact of 100 takes one night, and one of 25 takes four.

**Colliding.** A neighborhood's changes apply in the order that it adopted them. If t softens before final vowels are lost, *pata* ends up as *pad*. The other way round, it's *pat*.

**Resisting.** A player has two resists in a game, unless the teacher says otherwise, and none in a game that was saved before there was resisting. Each keeps one change out of their own neighborhood, whether or not it has been heard there yet, and uses no launch. While anyone there resists a change, the neighborhood doesn't adopt it or pass it on. It may still reach others by another way, and a second launch of the same change isn't held back.

The neighborhood goes on hearing it. So once its last resister gives up or loses their seat, it's adopted on the first night that its total is at least 100 and a place in contact has it. Nothing is refunded, and resisting it again costs another. The class sees what each place resists, but isn't told who resists it, or how many do.

**The forecast** shows a player what the next night would bring if nobody did anything more: the changes that are `incoming`, the `words` that would change at home, and their `goal` after the whole city's night. With `?resist=N`, it shows the same as if they also resisted change N, and costs nothing. Any other name in its query gets 400, with the first such name as its `field`.

Say that Ann has just launched her change above, and the night hasn't passed. Bob joins the Market, sees it coming, and holds out:

    bob="Authorization: Bearer $(sign_up bob)"
    curl -s $url/join -H "$bob" --json "$(echo "$made" | jq '{code, neighborhood: "Market"}')"

    curl -s $game/forecast -H "$bob"                 # change 1 has "heard": 100, "arrives": true
    curl -s "$game/forecast?resist=1" -H "$bob"      # "arrives": false, and no words would change
    curl -s -X PUT $game/resistances/1 -H "$bob"     # "resisting": [1], "resists_left": 1
    curl -s $game/nights -H "$teacher" --json '{"generation": 1}'

The Market still says *pata* for "river", and the Hill hears nothing of the change. To let it in, Bob sends `DELETE` to the same path.

**Bridges and closed roads.** The teacher may set any pair's contact until the game is over, even if it's closed or paused. This opens a bridge, and an amount of 0 would close it again:

    curl -s -X PUT $game/contacts -H "$teacher" --json '{"between": ["Docks", "Hill"], "amount": 50}'

The names may be in either order and any case. Today counts at the amount that stands when the night comes, and each earlier day keeps the amount that it had. So the Hill starts to hear Ann's change at 50 a day, and adopts it on the second night.

Closing a road takes away nothing that was heard or adopted, but nothing more arrives by it. A change whose total has reached 100 waits until a place in contact has it, and is caught from one of those. Players keep their goals, and a newcomer is dealt one by the contacts as they then stand.

**For a big class, leave `launches_each` at 1.** With more, a full class wears its words down until nobody is understood. In the simulated Rivertown classes of 24 in src/teaching.tests, 12% meet their goal with one launch each, and under 1% with three.

**Goals.** Each player is dealt a rival neighborhood and an audience. Half of their words have to differ from the rival's, and the audience has to understand four in five. A listener takes a word for the nearest of their own, if no other is as near and at least half of the sounds match. The score, out of 100, is the weaker of the two halves.

**The deal.** The rival is any other place whose contact with the player's is under 100, including those with no contact. The audience is any third place, or the rival in a city of two. When you draw a city, mind two limits:
- A place whose contact with every other is 100 is dealt any of them. That rival catches each of its changes overnight, so its players may have no way to win.
- A small city has so few goals that classmates can guess one. In a city of two there's one goal for each place, and in a city of three at most two. In any city, they can tell the rival of a place whose contact is 100 with all of the others but one.

## Routes

Send the token from `/signup` or `/login` as a bearer token. An error is `{"error", "message"}`, with the `field` if one is at fault. A write that repeats an `Idempotency-Key` header is only done once. The repeat gets the same reply, or 409 `already_done` if that wasn't kept.

| Route | Who | What it does |
|-|-|-|
| `POST /signup`, `POST /login` | anyone | Takes `name` and `password` |
| `GET /sounds`, `GET /healthz` | anyone | Lists the sounds, or says that the server is up |
| `POST /logout`, `DELETE /me` | a member | Ends the session, or the account. That may need the `password`, and changes the code of each game that they played |
| `POST /games` | a member | Makes a game that they teach, as in samples/rivertown.json. It also takes `nights` (10), `launches_each` (1, from 1 to 10), `resists_each` (2, from 0 to 10), `time_zone` ("UTC") and `nightly` (true). If the server has a key, `teacher_key` has to be exactly that, or it's 403 `not_a_teacher`, and 429 once the account has no tries left |
| `POST /join` | a member | Takes the teacher's `code`, and optionally a `neighborhood`. A closed game gives 409 `closed` |
| `GET /games` | a member | Lists their games |
| `GET /games/:id` | the class | The generation, contacts, players, allowances and whether it's `open`. The teacher also gets the `code` |
| `GET /games/:id/neighborhoods` | the class | Each one's adopted and `resisted` changes, its words, and those that sound alike |
| `GET /games/:id/changes` | the class | Each change, and when and from where it reached each place |
| `POST /games/:id/changes` | a player | Launches a change |
| `POST /games/:id/preview` | a player | Shows what a change would do to their words and their goal |
| `GET /games/:id/goal` | a player | Their goal, their progress, which words are misheard, what they're `resisting`, and their `resists_left` |
| `PUT /games/:id/resistances/:number` | a player | Resists a change, and replies with their goal page. A repeat costs nothing. It may get 409 `already_adopted` or `no_resists_left` |
| `DELETE /games/:id/resistances/:number` | a player | Gives up their own resistance, if they have one, and replies with their goal page |
| `GET /games/:id/forecast` | a player | What the next night would bring, optionally with `?resist=N`. Each incoming change has its `number`, `change`, `heard`, `resisted` and `arrives` |
| `POST /games/:id/nights` | the teacher | Ends the current `generation` without waiting for midnight |
| `PUT /games/:id/schedule` | the teacher | Pauses or resumes the midnights, by `nightly` |
| `PUT /games/:id/joining` | the teacher | Closes the game to new players, or opens it again, by `open`. A game starts open |
| `PUT /games/:id/contacts` | the teacher | Sets the `amount` of contact, from 0 to 100, `between` two neighborhoods, and replies with the game's page. It may get 409 `game_over` or `night_is_falling` |
| `GET /games/:id/results` | the teacher | Everyone's goal, score and resistances, once the game is over |
| `DELETE /games/:id/players/:name` | the teacher | Removes a player, and changes the code |
| `DELETE /games/:id` | the teacher | Deletes the game |

A game may have 250 words of 20 sounds, 20 neighborhoods, 60 players with 10 launches and 10 resists each, and 100 nights. At that size, the neighborhoods took 0.4 s to read on our machine, a forecast 0.2 s, and the results 3 s. Resisting or giving up took 0.13 s, and the server's other writes wait for that. slow/largest.stet plays such a game.

## How we know that it's right

The numbers are those of the rules in NOTES.md. The proofs cover calls that don't panic, and take the store and the libraries for time zones and names on trust.

"No route or job" marks a rule that's proved for every write, and also checked at each one. The other proofs are about the code that decides something or works it out. So for every rule, these are *only tested*:
- that a route reads the request rightly, passes it to the proved code for the real caller, and saves and sends the whole answer
- which reason a refusal gives
- requests that come at the same moment, or as a night passes
- what survives a crash or a full disk

**1. Words follow the history**
- *Proved:* the form that a neighborhood's page shows is the original with its adopted changes applied one after another, in the order of its history. That includes which sounds a change acts on, and that no word becomes empty. Changes that arrive on one night are adopted in the order of their launch. No route or job undoes or reorders a history.
- *Only tested:* that a new game starts with the teacher's words, which sounds are in each group, where each shift takes them, and reading and writing letters.

**2. Changes spread by contact**
- *Proved:* a neighborhood only has a change if it was launched there, or if a place that was in contact on the night that it arrived already had it. It catches one exactly when three things hold: what it has heard, day by day, adds up to at least 100; a place in contact has the change; and none of its own players resists it. Of the places in contact, it's caught from one that it was heard from the most. The contacts that are read from the setup are just those that the teacher listed.
- *Only tested:* that a new game starts with those contacts, and the list of where each change has reached. Whole games of 2 to 20 neighborhoods are also compared with a plain model.

**3. The original words don't count**
- *Proved:* a player's progress is the same in any two cities that talk alike today, whatever their original words were. The counts of distinctive and understood words, the word that a listener picks, and the score are as "Goals" says above. The teacher's results leave no player out, and show each just as their own page does, best score first.
- *Only tested:* the preview, and the names and meanings beside the counts.

**4. Sound-alikes**
- *Proved:* a neighborhood's page groups words exactly when their forms are the same, and lists none twice.
- *Only tested:* that different forms are spelled differently.

**5. Goals are private**
- *Proved, of who gets in:* the check on access to a game passes only its teacher and its players, each in their own role. Joining takes the game's current code, and only the teacher's page shows that.
- *Proved, of what they're sent:* reading a game, previewing, resisting and giving up get the same reply or refusal whatever other people's goals are. The exception is the teacher, once the game is over. Joining, launching, and the teacher's nights, schedule, contacts, closing and opening get the same reply whatever anyone's goal is. None of these writes leaves a trace of a goal in the rest of the game.
- *Only tested:* that the goal a newcomer is dealt says nothing of a classmate's, and that `GET /games`, making a game and the removals give none away. For those, a scene is played twice with two different goals, and every reply is compared. It's also only tested that every route keeps outsiders out, including a former player who repeats a write.
- *Where it stops:* nothing covers how long a reply takes. And since the rules of the deal are public, a goal can be guessed where there are few to deal, as "The deal" says above.

**6. One generation a night**
- *Proved:* no route or job passes more than one generation at a time, or passes one unless it's midnight or the request is the teacher's. Only the teacher starts or stops the nights, and the first is at the next local midnight. A midnight that's coming can be paused but not moved, and one that has come stays due until exactly one generation passes for it. The next is then the start of the following local date, unless the game is over. The teacher can end a generation exactly when they name the current one, the game isn't over and no midnight is waiting.
- *Only tested:* that the job runs at midnight and makes up for those that it missed.

**7. Launches are fair**
- *Proved:* a launch is accepted exactly when the game isn't over, no midnight is waiting, the player has a launch left and hasn't launched in this generation, and the change alters a word at home and is neither unnatural nor too sweeping. No route or job makes a launch away from home, over the allowance, twice in a generation or after the last night. None changes the allowance, or gives a launch back, even to a player who is removed and joins again. None moves a player or swaps their goal while they keep their seat, and none takes a player out of a game without changing its code.
- *Only tested:* which changes are unnatural (a shift is proved not to be), and the `launches_left` that's shown.
- *Where it stops, here and in rule 12:* an allowance belongs to an account, and the server can't tell that two accounts are one person. Until the teacher closes the game, a student who has the current code can join with a second account, and get its launches, its resists and its goal. The teacher's list shows both while both exist. Deleting one changes the code, but leaves its changes in the city, and the list doesn't show who has left.

**8. Rivals are fair**
- *Proved:* no route or job seats a player without another place as their rival. When they join, its contact with theirs is under 100 if any place's is. While that stands, by rule 2 it can't catch a change on the night after they launch it.
- *Only tested:* that the audience is a third place, and that every such rival can be dealt with every audience. Drawn cities of 2 to 20 neighborhoods are compared with where a launch really gets to overnight.
- *Where it stops:* a fair rival isn't a promise that the goal can be met, since that depends on the words and on what classmates launch. A game keeps the goals that it has dealt, fair or not, even if the teacher raises a rival's contact to 100.

**9. A closed game stays closed**
- *Proved:* no route or job gives anyone a seat in a closed game, or opens or closes one unless the request is its teacher's. A game can be closed or opened exactly when it isn't over, and that alters nothing else in it.
- *Only tested:* that the teacher's other requests leave the game closed.

**10. Making a game takes the key**
- *Proved:* the check for making a game passes only if the server has no key, or what's offered equals it. It refuses the right key only if the account is found to have no tries left. The function that adds a game can't be called without passing that check.
- *Only tested:* reading `TEACHER_KEY`, that the route gives the check that key and the request's, and that the key is in no reply, log line or saved data. package.stet lets just one small module see the server's copy.

**11. A resistance holds**
- *Proved:* no route or job has a neighborhood adopt a change that one of its players resists. None ends a resistance, unless the request is that player's own, or is the teacher's and takes their seat away. A night holds back just what the seated players resist, each at their own home. Giving up ends only the resistance that it names.
- *Only tested:* reading a change's number, the `resisted` and `resisting` lists, and that classmates aren't told who resists or how many do.
- *Where it stops:* where only one player lives, the class can tell who's resisting.

**12. Resists are fair**
- *Proved:* a resist is accepted exactly when the game isn't over, no midnight is waiting, the change isn't adopted at home, and the player has a resist left or already resists it. No route or job begins a resistance without charging its player one, or goes over the allowance. None changes the allowance or gives a resist back, even to a player who is removed and joins again. A resistance is stored in its player's seat, so it can't be anywhere but at their home.
- *Only tested:* the `resists_left` that's shown.

**13. The forecast comes true**
- *Proved:* a player who sends no query gets a forecast exactly when the game isn't over. If nobody acts before the night passes, at midnight or by the teacher, it comes true. Their neighborhood adopts just the changes that it said would arrive, just the words that it listed change there, and their goal page shows the progress that it showed. `incoming` has each change that's been heard and not adopted, once and in order, with the right total.
- *Only tested:* all that `?resist=N` does, which is compared with really resisting, and that any other name in the query is refused.

**14. Only the teacher changes the contacts**
- *Proved:* no route or job changes a city's contacts unless the request is its teacher's, the game isn't over and no midnight is waiting. None changes the contact of a day that has passed. Launches and nights leave the contacts alone.

**15. One pair at a time**
- *Proved:* setting a contact gives the two places that the entry names its amount, from today on. It changes no other pair's contact, no word or history, and no other game. A refusal changes nothing, and nor does the amount that already stands.
- *Only tested:* the list of contacts on the game's page.

**16. A new game's words can be told apart**
- *Proved:* no route or job makes a game unless four in five of its words sound like no other in the list. The check on a list refuses no list that has that many.
- *Only tested:* that those are just the lists whose players begin by being understood well enough, the refusal's numbers and meanings, and that a game saved with more words alike plays on. So is that a class of 24 can win the sample game with the default settings.
- *Where it stops:* it's no promise that a goal can be met. Words that are all very short or very near may leave no change that's both distinctive and understood.

**17. Guesses at the key are limited**
- *Proved:* the comparison says that a key is wrong only after using one of that account's tries, and that it's right only after finding that the account has one left.
- *Only tested:* that the right key uses no try, and the counting, which is the library's: ten tries, one back each hour, and each account by itself. It's compared with a plain model, and tried with keys that come at once and with 300,000 other accounts.
- *Where it stops:* someone who signs up for more accounts gets ten tries with each.

**18. Too sweeping means what it does**
- *Proved:* a change is too sweeping exactly when it replaces or drops a group of sounds, and more sounds differ between the home's words before and after it than there are words.

**Checked at every write, and not proved:** the limits of 200 games for a member, and 60 players and 600 launches in a game. Reaching the last refuses a launch that rule 7 would otherwise accept.
