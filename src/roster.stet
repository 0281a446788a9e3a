// How players come into a game, and how they leave it.
part of state

// ## Joining

// These can't be mistaken for each other on a blackboard.
const code_letters = "ABCDEFGHJKMNPQRSTUVWXYZ23456789"

// A code has about 50 bits, so it can't be guessed.
pub fn new_join_code() -> Text {
  var code = ""
  for _ in 0..10 {
    code.push_char(Char(code_letters[Random.below(code_letters.size)]))
  }

  code
}

fn code_other_than(retired: Str) -> Text {
  claim result != retired

  loop {
    code = new_join_code()
    if code != retired { return code }
  }
}

// Seats whoever the change is for, deals them a goal, and returns the game's id.
pub fn State.join(edit self, tx: Tx, code: Str, neighborhood: Text?) -> Text {
  claim if succeeds { @games.row(result)?.code == code.trim().upper_ascii() }
  claim if succeeds { @players.differs_only_at(old @players, (result, tx.user_id)) }

  (id, home) = @find_seat(tx.user_id, code, neighborhood)
  game = @games.get(id) else panic("the game was found")
  choices = goals.choices(game.city, home)
  goal = choices[Random.below(choices.size)]
  member = tx.members.get(tx.user_id) else panic("a signed-in caller is a member")
  @players.insert((id, tx.user_id), game.new_player(tx.user_id, member.name, home, goal))
  id
}

// The game that a code opens to this member, and where they would live in it.
fn State.find_seat(self, member: Str, code: Str, neighborhood: Text?) -> (Text, Place) {
  (id, game) = @games.find(it => it.code, code.trim().upper_ascii())
    else fail error.new(404, "no game has that code", code: "unknown_code")
  if game.teacher == member or @players.has((id, member)) {
    fail error.conflict("you're already in this game", code: "already_joined")
  }

  if game.is_over() { fail Refusal.game_over.to_error() }
  if not game.is_open { fail Refusal.closed.to_error() }

  home = match neighborhood {
    some(name) => setup.find_place(game.city.names(), name, "neighborhood")
    none => emptiest_place(game.city, @homes_in(id))
  }

  (id, home)
}

fn State.homes_in(self, game_id: Str) -> List<Place> {
  @players_of(game_id).map(player => player.home)
}

fn emptiest_place(town: City, homes: [Place]) -> Place {
  var headcounts = List.filled(town.neighborhoods.size, 0)
  for home in homes { headcounts[home] += 1 }
  headcounts.find_min_by(count => count) else panic("a city has neighborhoods")
}

// ## Leaving
// A seat ends when the teacher removes its player or deletes its game, or an account is deleted.

pub fn State.remove_player(edit self, teacher: Teacher, name: Str) {
  seats = @players.all().under(teacher.game_id).to_list()
  (key, _) = error.found(seats.first_where(((_, player)) => player.name == name))
  @unseat(key)
}

// The game gets a new code, or the player could come straight back under another account.
fn State.unseat(edit self, key: SeatKey) {
  player = @players.get(key) else panic("only a seat that exists is given up")
  @players.remove(key)
  _ = @games.update(key.0, game => {
    game.code = code_other_than(game.code)
    game.remember_leaver(key.1, player)
  })
}

pub fn State.delete_game(edit self, teacher: Teacher) { @erase_game(teacher.game_id) }

fn State.erase_game(edit self, id: Str) {
  @games.remove(id)
  _ = @players.remove_range(:under(id))
}

// Deletes a removed member's games and seats, in a change that's made as that member.
pub fn State.remove_member(edit self, edit tx: Tx, _member_id: Str) {
  // Nobody else loses a seat, unless it's in a game that this member taught.
  claim every key: SeatKey {
    @players.row(key) == (old @players).row(key)
      or (@players.row(key) is none
        and (key.1 == tx.user_id or (old @games).row(key.0)?.teacher == tx.user_id))
  }

  // A game that loses a player is either deleted or given a new code.
  claim every key: SeatKey {
    if (old @players).row(key) is not none
        and @players.row(key) is none
        and @games.row(key.0) is some(game) {
      (old @games).row(key.0) is some(was) and was.code != game.code
    }
  }

  claim every key: SeatKey { @remembers_leaver(old self, key) }

  State { games: _, players: _ } = self  // A new table won't compile until it's listed here.
  for id in @games.all_with_key(it => it.teacher, tx.user_id).keys() {
    invariant every other: Text {
      @games.row(other) is none or identical(@games.row(other), (old @games).row(other))
    }

    invariant every key: SeatKey {
      @players.row(key) == (old @players).row(key)
        or (@players.row(key) is none
          and @games.row(key.0) is none
          and (old @games).row(key.0)?.teacher == tx.user_id)
    }

    @erase_game(id)
  }

  spec before = self
  seats = @players.all_with_key(it => it.member, tx.user_id).keys()

  // Each seat is in a different game, so no game's code changes twice.
  prove seats.all_distinct(seat => seat.0)
  for done, key in seats {
    invariant every id: Text {
      match (before.games.row(id), @games.row(id)) {
        (some(was), some(now)) => identical(now, Game {
          ..was,
          code: now.code,
          leavers: now.leavers,
          leavers_resists: now.leavers_resists,
        })
        (was, now) => was is none and now is none
      }
    }

    invariant every at, seat in seats {
      @games.row(seat.0) is none
        or (@games.row(seat.0)?.code != before.games.row(seat.0)?.code) == (at < done)
    }

    invariant every other: SeatKey {
      @players.row(other) == before.players.row(other)
        or (@players.row(other) is none and seats[..done].has(other))
    }

    invariant every other: SeatKey { @remembers_leaver(before, other) }

    @unseat(key)
  }
}

// Whether a game has recorded what this seat had used if it's been given up, and otherwise has the
// record that it had.
spec fn State.remembers_leaver(self, earlier: State, key: SeatKey) -> Bool {
  (game_id, member) = key
  game = @games.row(game_id) else return true
  if earlier.players.row(key) is some(player)
      and @players.row(key) is none
      and has_used_any(player) {
    return is_on_record(game, member, player)
  }

  earlier.games.row(game_id) is some(was)
    and game.leavers.get(member) == was.leavers.get(member)
    and game.leavers_resists.get(member) == was.leavers_resists.get(member)
}
