// Who may see and do what. State's tables are private, so a route gets at a game only with one of
// the checks that are made here.
part of state

// Someone in a game's class. A check can't be saved, so each read or change makes its own.
pub check Viewer { pub readonly game_id: Text, member: Text }

// Anyone else gets 404, as if there were no such game.
pub fn State.viewer(self, caller: SignedIn<Text>, game_id: Str) -> Viewer {
  claim succeeds == @is_teacher(caller.id, game_id)
  claim if succeeds { result.game_id == game_id and result.member == caller.id }

  if not @is_teacher(caller.id, game_id) { fail error.not_found() }
  Viewer { game_id, member: caller.id }
}

fn State.is_teacher(self, member: Str, game_id: Str) -> Bool {
  claim result == (@games.row(game_id) is some(game) and game.teacher == member)

  @games.read(game_id, game => game.teacher == member) == true
}

pub fn State.game(self, viewer: Viewer) -> Game {
  @games.get(viewer.game_id) else panic("a Viewer's game exists")
}
