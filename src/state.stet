// The stored data, and the rules that every change to it has to pass. The tables are private, so
// the routes reach them only through this module.
part access, proofs/forecast, proofs/privacy_lemmas, roster, rules

import error
import server/http { SignedIn }
import server/jobs
import server/saved_state { Tx }
import server/store
import ./city { ChangeId, City, Place, Resisted }
import ./forecasting
import ./game { Game, Player, Refusal }
import ./goals
import ./midnight
import ./scoring
import ./setup { ContactEntry }
import ./sound_change { SoundChange }
import ./teacher_key { TeacherKey }

data GameIndexes { teacher: store.Index<Text>, code: store.Index<Text>, next_night: store.Due }

GameIndexes is store.Indexes<Text, Game> {
  fn add_keys(edit self, _id: Text, game: Game) {
    @teacher.add(game.teacher)
    @code.add_unique(game.code)
    @next_night.add(game.next_night)
  }
}

// A game's id, and a member's.
type SeatKey = (Text, Text)

data PlayerIndexes { member: store.Index<Text> }

PlayerIndexes is store.Indexes<SeatKey, Player> {
  fn add_keys(edit self, key: SeatKey, _player: Player) { @member.add(key.1) }
}

pub type State {
  games: store.Table<Text, Game, store.InMemory, GameIndexes> = store.Table(),
  players: store.Table<SeatKey, Player, store.InMemory, PlayerIndexes> = store.Table(),
}

pub State is store.Tables

pub const database = saved_state.Database<State>.new()

pub State is saved_state.Stored {
  keeps_members = true

  // A repeated write skips the checks on access, so whoever loses a seat loses their kept replies.
  fn add_to_change(before: State, edit after: State, edit tx: Tx) {
    // The proofs of the rules need to know this.
    claim identical(after, old after) and tx.user_id == old tx.user_id and tx.now == old tx.now

    var unseated = Set<Text>()
    _ = after.players.all_changes(before.players, ((_, member), _, now) => {
      if now is none { unseated.add(member) }
      true
    })

    for member in unseated { tx.withhold_stored_responses(member) }
  }

  // Each rule is checked at every change, and `proved require` shows that no route or job can break
  // it. rules.stet has what each one asks, and the numbers are those of NOTES.md.
  fn rules(before: State, after: State, edit tx: Tx) {
    State { games: _, players: _ } = after  // A new table won't compile until it's listed here.

    // The city's history and its contacts (rules 1, 2 and 13).
    var kept = tx.keeps_rule(
      "what a neighborhood has adopted or heard is never undone or reordered",
      history_is_never_undone(before, after),
    )
    proved require kept

    kept = tx.keeps_rule(
      "only its teacher changes a city's contacts, and only between its nights",
      only_teacher_changes_contacts(before, after, tx),
    )
    proved require kept

    // Who owns a game, and who has a seat in it (rules 5 and 9).
    kept = tx.keeps_rule(
      "only its teacher makes or deletes a game",
      only_teacher_makes_or_deletes(before, after, tx),
    )
    proved require kept

    kept = tx.keeps_rule(
      "only a player changes their seat, though a teacher may remove it",
      only_player_changes_seat(before, after, tx),
    )
    proved require kept

    kept = tx.keeps_rule("a seat is in a game that exists", seat_is_in_a_game(before, after))
    proved require kept

    kept = tx.keeps_rule(
      "a game gets a new code whenever a player leaves it",
      new_code_when_player_leaves(before, after),
    )
    proved require kept

    kept =
      tx.keeps_rule("nobody gets a seat in a closed game", no_seat_in_closed_game(before, after))
    proved require kept

    kept = tx.keeps_rule(
      "only its teacher opens or closes a game",
      only_teacher_opens_or_closes(before, after, tx),
    )
    proved require kept

    // Nights (rule 6).
    kept = tx.keeps_rule(
      "one generation passes at a time, at midnight or by the teacher",
      one_generation_at_a_time(before, after, tx),
    )
    proved require kept

    kept = tx.keeps_rule(
      "a midnight that has come passes exactly one generation",
      midnight_passes_one_generation(before, after, tx),
    )
    proved require kept

    kept = tx.keeps_rule(
      "only the teacher starts or stops the nights, and they start at the next midnight",
      only_teacher_starts_or_stops_nights(before, after, tx),
    )
    proved require kept

    // Goals that are fair to deal (rules 8 and 14).
    kept = tx.keeps_rule(
      "nobody is dealt a rival that catches their changes overnight, unless every place would",
      no_rival_catches_overnight(before, after),
    )
    proved require kept

    kept = tx.keeps_rule(
      "a game begins with enough different words for its players to be understood",
      begins_with_different_words(before, after),
    )
    proved require kept

    // Launches and resists, and their allowances (rules 7 and 11).
    kept = tx.keeps_rule(
      "a game's allowances, length and time zone never change",
      settings_never_change(before, after),
    )
    proved require kept

    kept = tx.keeps_rule(
      "a player never moves, swaps goals or gets a launch back",
      player_never_starts_afresh(before, after),
    )
    proved require kept

    kept = tx.keeps_rule(
      "a launch is made at home, and comes out of its player's allowance",
      launch_is_at_home_and_paid_for(before, after, tx),
    )
    proved require kept

    kept = tx.keeps_rule(
      "a player launches once in a generation, until the last night",
      one_launch_in_a_generation(before, after, tx),
    )
    proved require kept

    kept = tx.keeps_rule(
      "a resistance is to a change that could still arrive, and comes out of its player's allowance",
      resistance_is_paid_for(before, after),
    )
    proved require kept

    kept = tx.keeps_rule(
      "a neighborhood never adopts a change that's resisted there",
      resisted_change_is_never_adopted(before, after),
    )
    proved require kept

    kept = tx.keeps_rule(
      "the launches and resists that a member has used still count if they join again",
      used_allowance_outlasts_seat(before, after),
    )
    proved require kept

    // Limits. An honest request can break these, so they have messages and no proof.
    tx.guard_rule(
      "a member's games are limited",
      games_are_limited(after, tx),
      message: "You're in too many games.",
    )
    tx.guard_rule(
      "a game's players are limited",
      players_are_limited(before, after),
      message: "This game is full.",
    )
    tx.guard_rule(
      "a game's launches are limited",
      launches_are_limited(before, after),
      message: "This game has all the changes that it can hold.",
    )
  }
}

// Returns the new game's id. Words that sound alike are the one mistake in a setup that's found
// here, so that no route can add a game without the check, and `begins_with_different_words` is
// proved from it. Since it's inside the write, a reused idempotency key is reported first.
pub fn State.add_game(edit self, edit tx: Tx, _pass: MayTeach, take game: Game) -> Text {
  require game.city.launches.is_empty()

  setup.check_alikes(game.city.words)
  id = tx.new_id()
  @games.insert(id, game)
  id
}

pub fn State.launch(edit self, seat: Seat, change: SoundChange, now: Moment) -> ChangeId {
  var game = @games.get(seat.game_id) else panic("a Seat's game exists")
  var player = @player(seat)
  id = game.launch(edit player, change, now) catch refusal { fail refusal.to_error() }
  @games.put(seat.game_id, game)
  @players.put((seat.game_id, seat.member), player)
  id
}

pub fn State.resist(edit self, seat: Seat, id: ChangeId, now: Moment) {
  game = @games.get(seat.game_id) else panic("a Seat's game exists")
  var player = @player(seat)
  game.resist(edit player, id, now) catch refusal { fail refusal.to_error() }
  @players.put((seat.game_id, seat.member), player)
}

pub fn State.give_up(edit self, seat: Seat, id: ChangeId, now: Moment) {
  game = @games.get(seat.game_id) else panic("a Seat's game exists")
  var player = @player(seat)
  game.give_up(edit player, id, now) catch refusal { fail refusal.to_error() }
  @players.put((seat.game_id, seat.member), player)
}

pub fn State.end_generation(edit self, teacher: Teacher, generation: Int, now: Moment) {
  resisted = @resisted_in(teacher.game_id)
  _ = @games.update(
    teacher.game_id,
    game => game.end_generation(generation, resisted, now),
  ) catch refusal {
    fail refusal.to_error()
  }
}

fn State.pass_midnight(edit self, game_id: Str, now: Moment) {
  resisted = @resisted_in(game_id)
  _ = @games.update(game_id, game => game.pass_midnight(resisted, now))
}

pub fn State.set_nightly(edit self, teacher: Teacher, is_nightly: Bool, now: Moment) {
  _ = @games.update(teacher.game_id, game => game.set_nightly(is_nightly, now)) catch refusal {
    fail refusal.to_error()
  }
}

pub fn State.set_open(edit self, teacher: Teacher, is_open: Bool) {
  _ = @games.update(teacher.game_id, game => game.set_open(is_open)) catch refusal {
    fail refusal.to_error()
  }
}

pub fn State.set_contact(edit self, teacher: Teacher, entry: ContactEntry, now: Moment) {
  // The pair that the entry names gets its amount, and no other pair or game is touched.
  claim if succeeds {
    (old @games).row(teacher.game_id) is some(was)
      and @games.row(teacher.game_id) is some(game)
      and setup.find_pair(was.city.names(), entry, "between") returns places
      and game.city.is_with_contact(was.city, places.0, places.1, entry.amount)
  }

  claim @games.differs_only_at(old @games, teacher.game_id)
  claim if fails { identical(self, old self) }

  var game = @games.get(teacher.game_id) else panic("a Teacher's game exists")
  (a, b) = setup.find_pair(game.city.names(), entry, "between")
  game.set_contact(a, b, entry.amount, now) catch refusal { fail refusal.to_error() }
  @games.put(teacher.game_id, game)
}

// Passes each game's nights as they come, until the server stops.
pub fn pass_midnights() {
  jobs.when_due(
    database,
    state => state.games.times(it => it.next_night),
    (state, tx, id) => state.pass_midnight(id, tx.now),
  )
}
