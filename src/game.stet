// One class's game: its players, and when they may launch a change.
import ./city { ChangeId, City, Place }
import ./sound_change { SoundChange }

pub type Allowance = Int where 1 <= it <= 10

// `teacher` is a member's id, and `code` is what players join with.
pub data Game { teacher: Text, title: Text, code: Text, launches_each: Allowance, city: City }

pub data Player { name: Text, home: Place, launched: List<ChangeId> = [] }

pub table Refusal  | reason: Literal {
  no_launches_left | "you've used all of your launches"
  already_launched | "you've already launched a change in this generation"
  no_effect        | "that wouldn't change any word in your neighborhood"
}

// Starts a change in the player's own neighborhood.
pub fn Game.launch(edit self, edit player: Player, change: SoundChange) -> ChangeId {
  claim if succeeds {
    player.launched == old player.launched + [result]
      and player.launched.size <= @launches_each
      and @city.accent(player.home) == (old @city).accent(player.home) + [change]
  }

  claim if fails { identical(self, old self) and player == old player }
  claim player.home == old player.home

  if player.launched.size >= @launches_each { fail Refusal.no_launches_left }
  if player.launched.any(id => @city.launched_in(id) == @city.generation) {
    fail Refusal.already_launched
  }

  if @city.speech(player.home).all(form => change.apply(form) == form) { fail Refusal.no_effect }

  id = @city.launch(player.home, change)
  player.launched.push(id)
  id
}
