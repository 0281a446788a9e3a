# How the City Talks

An HTTP service for a classroom game about how accents form. A teacher supplies an invented word list, and says how much contact the neighborhoods have. Players launch sound changes where they live. Each night a generation passes and the changes spread, and each player has a private goal of being distinctive yet understood.

## Running it

    stet build && tmp/main

It listens on 127.0.0.1:8080 and saves its data in data/. `HOST`, `PORT` and `DATA` change those, and `HOSTS` lists the names that it answers to. Here's a first day, with curl and jq:

    url=http://127.0.0.1:8080
    sign_up() { curl -s $url/signup --json '{"name": "'$1'", "password": "a long password"}' | jq -r .token; }
    teacher="Authorization: Bearer $(sign_up tess)"
    player="Authorization: Bearer $(sign_up ann)"

    made=$(curl -s $url/games -H "$teacher" --json @samples/rivertown.json)
    game=$url/games/$(echo "$made" | jq -r .id)
    curl -s $url/join -H "$player" --json "$(echo "$made" | jq '{code, neighborhood: "Docks"}')"

    curl -s $game/changes -H "$player" --json '{"sound": "t", "becomes": "softer", "after": "vowel", "before": "vowel"}'
    curl -s $game/nights -H "$teacher" --json '{"generation": 1}'
    curl -s $game/neighborhoods -H "$player" | jq -c '.neighborhoods[] | {name, sound_alike}'
    curl -s $game/goal -H "$player"

The Docks and the Market now say *pada* for both "river" and "bread". The Hill and the Orchards can still tell them apart.

## The game

**Words** are written with one IPA letter for each sound: a to z, and ʔ θ ð ʃ ʒ ɣ ɲ ŋ ø ɛ æ ə ɔ.

**A change** has up to four fields. `GET /sounds` lists what's in each group, and what each shift does.

| Field | Takes |
|-|-|
| `sound` | A letter, or a group such as `vowel`, `stop` or `nasal` |
| `becomes` | A letter, `nothing`, or a shift: `softer`, `voiced`, `voiceless`, `higher` or `lower` |
| `after`, `before` | What has to be on its left, and on its right: a letter, a group, the word's `edge`, or by default `anything` |

A player may launch one change in a generation, and three in a game unless the teacher says otherwise. Their own neighborhood adopts it at once.

**Spreading.** Contact is a number from 0 to 100, and goes both ways. Each day, a neighborhood hears a change from every place that has it, by the amount of their contact. It adopts the change on the night that the total reaches 100. So a contact of 100 takes one night, and one of 25 takes four.

**Colliding.** A neighborhood's changes apply in the order that it adopted them. If t softens before final vowels are lost, *pata* ends up as *pad*. The other way round, it's *pat*.

**Goals.** Each player is dealt a rival neighborhood and an audience. Half of their words have to differ from the rival's, and the audience has to understand four in five. A listener takes a word for the nearest of their own, if no other is as near and at least half of the sounds match. The score, out of 100, is the weaker of the two halves.

## Routes

Send the token from `/signup` or `/login` as a bearer token. An error is `{"error", "message"}`, with the `field` if one is at fault. A write that repeats an `Idempotency-Key` header is only done once.

| Route | Who | What it does |
|-|-|-|
| `POST /signup`, `POST /login` | anyone | Takes `name` and `password` |
| `GET /sounds`, `GET /healthz` | anyone | Lists the sounds, or says that the server is up |
| `POST /logout`, `DELETE /me` | a member | Ends the session, or the account. That may need the `password` |
| `POST /games` | a member | Makes a game that they teach, as in samples/rivertown.json. It also takes `nights` (10), `launches_each` (3), `time_zone` ("UTC") and `nightly` (true) |
| `POST /join` | a member | Takes the teacher's `code`, and optionally a `neighborhood` |
| `GET /games` | a member | Lists their games |
| `GET /games/:id` | the class | The generation, contacts and players. The teacher also gets the `code` |
| `GET /games/:id/neighborhoods` | the class | Each one's adopted changes, its words, and those that sound alike |
| `GET /games/:id/changes` | the class | Each change, and when and from where it reached each place |
| `POST /games/:id/changes` | a player | Launches a change |
| `POST /games/:id/preview` | a player | Shows what a change would do to their words and their goal |
| `GET /games/:id/goal` | a player | Their goal, their progress, and which words are misheard |
| `POST /games/:id/nights` | the teacher | Ends the current `generation` without waiting for midnight |
| `PUT /games/:id/schedule` | the teacher | Pauses or resumes the midnights, by `nightly` |
| `GET /games/:id/results` | the teacher | Everyone's goal and score, once the game is over |
| `DELETE /games/:id/players/:name` | the teacher | Removes a player, and changes the code |
| `DELETE /games/:id` | the teacher | Deletes the game |

A game may have 250 words of 20 sounds, 20 neighborhoods, 60 players with 10 launches each, and 100 nights. At that size, the neighborhoods took 0.4 s to read on our machine, and the results 3 s.

## How we know that it's right

**Proved**
- A neighborhood's form of a word is the original with its changes applied one after another, and no word ever becomes empty. A launch or a night only adds to the end of its history. What a change does to a single sound, and looking up the changes in a history, are only tested.
- A neighborhood only has a change if it was launched there, or if a place in contact had it in an earlier generation. It catches one exactly when its exposure reaches 100. Adding up the exposure is only tested, against a plain model.
- A player's progress is the same in any two cities that talk alike today, whatever their original words were. The score is 100 just when both halves of the goal are met. Counting the distinctive and the understood words is only tested.
- Words are grouped as sounding alike exactly when their forms are the same.
- A launch that's accepted goes to the player's own neighborhood, and is within their allowance. Which launches are refused is only tested.
- The teacher's request ends a generation exactly when it names the current one and the game isn't over.
- The check that opens a game passes only its teacher and its players. A player's lookup gives only their own goal, and the teacher's gives none before the end. That the routes use these, and that no other reply gives a goal away, is only tested.

**Checked at every write,** whichever route or job makes it: no history is rewritten, one generation passes at a time, launches are made at home and within the allowance, and no player moves or swaps goals.

**Only tested:** the requests and replies, midnights and time zones, players who act at the same moment, and what survives a crash or a full disk.
