// Who may see and do what. State's tables are private, so a route gets at a game only with one of
// the checks that are made here.
part of state

pub type Role = teacher | player

// Someone in a game's class. A check can't be saved, so each read or change makes its own.
pub check Viewer { pub readonly game_id: Text, pub readonly role: Role, member: Text }

pub check Teacher { pub readonly game_id: Text }

// A player, acting for themselves.
pub check Seat { pub readonly game_id: Text, member: Text }

// Someone who may make a game.
pub check MayTeach {}

pub fn may_teach(key: TeacherKey, caller: SignedIn<Text>, offered: Str?) -> MayTeach {
  claim if succeeds { key.is_satisfied_by(offered) }
  claim if key.is_satisfied_by(offered) { succeeds or teacher_key.check_tries(caller.id) failed _ }

  if not key.accepts(caller.id, offered) {
    fail error.forbidden("making a game here takes the teachers' key", code: "not_a_teacher")
  }

  MayTeach {}
}

// For a read.
pub fn State.viewer(self, caller: SignedIn<Text>, game_id: Str) -> Viewer {
  claim if succeeds { @is_pass_for(result, caller.id, game_id) }

  @admit(caller.id, game_id)
}

// For a write. The proofs of `State.rules` only know who a change is for by its `tx`.
pub fn State.writer(self, tx: Tx, game_id: Str) -> Viewer {
  claim if succeeds { @is_pass_for(result, tx.user_id, game_id) }

  @admit(tx.user_id, game_id)
}

// Whether the Viewer is this member's, for this game, with the role that they really have in it.
pub spec fn State.is_pass_for(self, viewer: Viewer, member: Str, game_id: Str) -> Bool {
  viewer.member == member and viewer.game_id == game_id and match viewer.role {
    :teacher => @games.row(game_id) is some(game) and game.teacher == member
    :player => @players.row((game_id, member)) is not none
  }
}

// Anyone outside the class gets 404, as if there were no such game.
fn State.admit(self, member: Str, game_id: Str) -> Viewer {
  claim succeeds == (@is_teacher(member, game_id) or @players.row((game_id, member)) is not none)
  claim if succeeds {
    result.game_id == game_id
      and result.member == member
      and (result.role is :teacher) == @is_teacher(member, game_id)
  }

  if @is_teacher(member, game_id) { return Viewer { game_id, role: :teacher, member } }
  if not @players.has((game_id, member)) { fail error.not_found() }
  Viewer { game_id, role: :player, member }
}

pub fn Viewer.as_teacher(self) -> Teacher {
  claim succeeds == (@role is :teacher)
  claim if succeeds { result.game_id == @game_id }

  if @role is not :teacher {
    fail error.forbidden("only the teacher can do that", code: "teacher_only")
  }

  Teacher { game_id: @game_id }
}

pub fn Viewer.as_player(self) -> Seat {
  claim succeeds == (@role is :player)
  claim if succeeds { result.game_id == @game_id and result.member == @member }

  if @role is not :player {
    fail error.forbidden("only a player can do that", code: "players_only")
  }

  Seat { game_id: @game_id, member: @member }
}

fn State.is_teacher(self, member: Str, game_id: Str) -> Bool {
  claim result == (@games.row(game_id) is some(game) and game.teacher == member)

  @games.read(game_id, game => game.teacher == member) == true
}

pub fn State.game(self, viewer: Viewer) -> Game {
  claim @games.row(viewer.game_id) is some(game) and identical(result, game)

  @games.get(viewer.game_id) else panic("a Viewer's game exists")
}

// A Player has their private goal. Only this and `final_players` give one out.
pub fn State.player(self, seat: Seat) -> Player {
  claim @players.row((seat.game_id, seat.member)) is some(player) and identical(result, player)

  @players.get((seat.game_id, seat.member)) else panic("a Seat's player exists")
}

// The teacher's screen is often on the wall, so even they wait for the end.
pub fn State.final_players(self, teacher: Teacher) -> List<Player> {
  claim if succeeds {
    @games.row(teacher.game_id) is some(game) and game.city.generation > game.nights
  }

  // Nobody is left out of the results, or listed twice.
  claim if succeeds {
    result.size == @players.count_in(:under(teacher.game_id)) and every member: Text {
      if @players.row((teacher.game_id, member)) is some(player) { result.has(player) }
    }
  }

  if @games.read(teacher.game_id, game => game.is_over()) != true {
    fail error.conflict("goals stay private until the game is over", code: "not_over")
  }

  @players_of(teacher.game_id)
}

// This goes by the keys, since a proof can't tell that two walks find their rows in the same order.
fn State.players_of(self, game_id: Str) -> List<Player> {
  @players.keys_in(:under(game_id)).map(key => @players.get(key) else panic("a key has a row"))
}

// The ids of the games that the caller teaches, and then of those that they play.
pub fn State.game_ids(self, caller: SignedIn<Text>) -> List<Text> {
  @games.all_with_key(it => it.teacher, caller.id).keys()
    + @players.all_with_key(it => it.member, caller.id).keys().map(key => key.0)
}

// All that the class may know of a player.
pub data Classmate { name: Text, home: Place }

pub fn State.classmates(self, viewer: Viewer) -> List<Classmate> {
  @players_of(viewer.game_id)
    .map(player => Classmate { name: player.name, home: player.home })
    .sorted_by(mate => mate.name[..])
}

// What each place is keeping out. The class may know that, but not who resists, or how many do.
pub fn State.resisted(self, viewer: Viewer) -> Resisted { @resisted_in(viewer.game_id) }

fn State.resisted_in(self, game_id: Str) -> Resisted {
  // Every seat's resistances count, at its own home, and nothing else does.
  claim every member: Text {
    if @players.row((game_id, member)) is some(player) {
      every id in player.resisting { result.has((player.home, id)) }
    }
  }

  claim every entry in result {
    any key in @players.keys_in(:under(game_id)) {
      @players.row(key) is some(player) and player.home == entry.0 and player.resisting.has(entry.1)
    }
  }

  pool(@stands_in(game_id))
}

// A player's home and what they resist, without their goal.
data Stand { home: Place, resisting: Set<ChangeId> }

fn State.stands_in(self, game_id: Str) -> List<Stand> {
  @players_of(game_id).map(player => Stand { home: player.home, resisting: player.resisting })
}

fn pool(stands: [Stand]) -> Resisted {
  claim every stand in stands {
    every id in stand.resisting { result.has((stand.home, id)) }
  }

  claim every entry in result {
    any stand in stands { stand.home == entry.0 and stand.resisting.has(entry.1) }
  }

  var resisted = Resisted()
  for stand in stands {
    for id in stand.resisting { resisted.add((stand.home, id)) }
  }

  resisted
}
