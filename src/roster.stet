// How players come into a game, and how they leave it.
part of state

// These can't be mistaken for each other on a blackboard.
const code_letters = "ABCDEFGHJKMNPQRSTUVWXYZ23456789"

// A code has about 50 bits, so it can't be guessed.
pub fn new_join_code() -> Text {
  var code = ""
  for _ in 0..10 {
    code.push_char(Char(code_letters[Random.below(code_letters.size)]))
  }

  code
}

fn code_other_than(retired: Str) -> Text {
  claim result != retired

  loop {
    code = new_join_code()
    if code != retired { return code }
  }
}

// Seats whoever the change is for, deals them a goal, and returns the game's id. If they've played
// it before, what they launched and spent then still counts.
pub fn State.join(edit self, tx: Tx, code: Str, neighborhood: Text?) -> Text {
  claim if succeeds { @games.row(result)?.code == code.trim().upper_ascii() }
  claim if succeeds { @players.differs_only_at(old @players, (result, tx.user_id)) }

  (id, home) = @find_seat(tx.user_id, code, neighborhood)
  game = @games.get(id) else panic("the game was found")
  choices = goals.choices(game.city, home)
  goal = choices[Random.below(choices.size)]
  member = tx.members.get(tx.user_id) else panic("a signed-in caller is a member")
  launched = game.leavers.get(tx.user_id) else []
  resists_spent = game.leavers_resists.get(tx.user_id) else 0
  @players.insert((id, tx.user_id), Player {
    name: member.name,
    home,
    goal,
    launched,
    resists_spent,
  })

  id
}

// The game that a code opens to this member, and where they would live in it.
fn State.find_seat(self, member: Str, code: Str, neighborhood: Text?) -> (Text, Place) {
  (id, game) = @games.find(it => it.code, code.trim().upper_ascii())
    else fail error.new(404, "no game has that code", code: "unknown_code")
  if game.teacher == member or @players.has((id, member)) {
    fail error.conflict("you're already in this game", code: "already_joined")
  }

  if game.is_over() { fail Refusal.game_over.to_error() }
  if not game.is_open { fail Refusal.closed.to_error() }

  home = match neighborhood {
    some(name) => setup.find_place(game.city.names(), name, "neighborhood")
    none => emptiest_place(game.city, @homes_in(id))
  }

  (id, home)
}

fn State.homes_in(self, game_id: Str) -> List<Place> {
  @players_of(game_id).map(player => player.home)
}

fn emptiest_place(town: City, homes: [Place]) -> Place {
  var headcounts = List.filled(town.neighborhoods.size, 0)
  for home in homes { headcounts[home] += 1 }
  headcounts.find_min_by(count => count) else panic("a city has neighborhoods")
}

pub fn State.remove_player(edit self, teacher: Teacher, name: Str) {
  seats = @players.all().under(teacher.game_id).to_list()
  (key, _) = error.found(seats.first_where(((_, player)) => player.name == name))
  @unseat(key)
}

// The game gets a new code, or the player could come straight back under another account.
fn State.unseat(edit self, key: SeatKey) {
  player = @players.get(key) else panic("only a seat that exists is given up")
  @players.remove(key)
  _ = @games.update(key.0, game => {
    game.code = code_other_than(game.code)
    if not player.launched.is_empty() { game.leavers.put(key.1, player.launched) }
    if player.resists_spent > 0 { game.leavers_resists.put(key.1, player.resists_spent) }
  })
}
