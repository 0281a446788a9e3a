// One class's game: when its players may launch a change or resist one, and when its nights pass.
import error
import ./city { ChangeId, City, Contact, Place, Resisted }
import ./goals { Goal }
import ./midnight { TimeZone }
import ./sound_change { SoundChange }

pub type Allowance = Int where 1 <= it <= 10
pub type ResistAllowance = Int where 0 <= it <= 10
pub type Nights = Int where 1 <= it <= city.max_nights

pub data Game {
  teacher: Text,  // a member's id
  title: Text,
  code: Text,            // what players join with
  is_open: Bool = true,  // whether the code lets anyone in
  launches_each: Allowance,
  resists_each: ResistAllowance = 0,  // The default is for games saved before there was resisting.
  nights: Nights,
  time_zone: TimeZone,
  next_night: Moment? = none,  // none while it's paused, and once it's over
  city: City,

  // What each member had used when they last lost their seat: their launches, and how many resists.
  // It's one record, which `remember_leaver` writes and `new_player` reads. It's saved as two maps
  // because resisting came later, so an older game may have a member in just one of them.
  leavers: Map<Text, List<ChangeId>> = Map(),
  leavers_resists: Map<Text, Size> = Map(),
}

// A resistance is part of a seat, so it's always at the player's home, and ends when they leave.
pub data Player {
  name: Text,
  home: Place,
  goal: Goal,
  launched: List<ChangeId> = [],
  resisting: Set<ChangeId> = Set(),
  resists_spent: Size = 0,
}

pub table Refusal  | reason: Literal {
  game_over        | "the game is over"
  closed           | "the teacher has closed this game to new players"
  wrong_generation | "that isn't the current generation"
  night_is_falling | "a generation is passing, so try again in a moment"
  no_launches_left | "you've used all of your launches"
  already_launched | "you've already launched a change in this generation"
  no_effect        | "that wouldn't change any word in your neighborhood"
  unnatural        | "a vowel has to stay a vowel, and a consonant a consonant"
  too_sweeping     | "that would merge or drop too many sounds, so narrow it with after or before"
  already_adopted  | "your neighborhood has already adopted that change"
  no_resists_left  | "you've used all of your resists"
}

pub fn Refusal.to_error(self) -> error.Error { error.conflict("{@reason}", code: "{self}") }

pub fn Game.nights_left(self) -> Int { @nights - (@city.generation - 1) }
pub fn Game.is_over(self) -> Bool { @nights_left() <= 0 }

// Whether a midnight has come whose generation hasn't passed yet. The night's job can run late, and
// what's done after midnight mustn't count for the day before.
fn Game.is_night_falling(self, now: Moment) -> Bool { @next_night is some(due) and due <= now }

// The player that a member begins as. If they've played before, what they used then still counts.
pub fn Game.new_player(self, member: Str, name: Str, home: Place, goal: Goal) -> Player {
  Player {
    name,
    home,
    goal,
    launched: @leavers.get(member) else [],
    resists_spent: @leavers_resists.get(member) else 0,
  }
}

// A player who has used nothing leaves no record, so merely coming and going doesn't grow a game.
pub fn Game.remember_leaver(edit self, member: Str, player: Player) {
  if player.launched.is_empty() and player.resists_spent == 0 { return }
  @leavers.put(member, player.launched)
  @leavers_resists.put(member, player.resists_spent)
}

// Why nobody in `home` may launch this change today, if there's a reason.
pub fn Game.objection_to(self, change: SoundChange, home: Place) -> Refusal? {
  require home < @city.neighborhoods.size
  spec today = @city.speech(home)
  spec alters_a_word = any form in today { sound_change.changed(change, form) != form }
  claim (result is none)
    == (alters_a_word and not change.is_unnatural() and not change.is_sweeping(today))

  // Whatever those two tests come to say, a player can always shift a sound.
  claim if change.becomes is :shifted(_) and alters_a_word { result is none }

  if change.is_unnatural() { return :unnatural }
  speech = @city.speech(home)
  if speech.all(form => change.apply(form) == form) { return :no_effect }
  if change.is_sweeping(speech) { :too_sweeping } else { none }
}

// Starts a change in the player's own neighborhood.
pub fn Game.launch(edit self, edit player: Player, change: SoundChange, now: Moment) -> ChangeId {
  claim succeeds
    == ((old self).is_daytime(now)
      and old player.launched.size < @launches_each
      and not (old self).has_launched_today(old player)
      and (old self).objection_to(change, player.home) is none)

  claim if succeeds {
    player.launched == old player.launched + [result]
      and player.launched.size <= @launches_each
      and @has_launched_today(player)
      and @city.launches == old @city.launches + [city.Launch { change, home: player.home }]
      and @city.accent(player.home) == (old @city).accent(player.home) + [change]
  }

  claim if fails { identical(self, old self) and player == old player }
  claim player == Player { ..old player, launched: player.launched }
  claim identical(self, Game { ..old self, city: @city })
    and @city.generation == old @city.generation

  if @is_over() { fail Refusal.game_over }
  if @is_night_falling(now) { fail Refusal.night_is_falling }
  if player.launched.size >= @launches_each { fail Refusal.no_launches_left }
  if player.launched.any(id => @city.launched_in(id) == @city.generation) {
    fail Refusal.already_launched
  }

  if @objection_to(change, player.home) is some(refusal) { fail refusal }

  id = @city.launch(player.home, change)
  player.launched.push(id)
  id
}

// Keeps a change out of the player's own neighborhood. Repeating that costs nothing.
pub fn Game.resist(self, edit player: Player, id: ChangeId, now: Moment) {
  require id < @city.launches.size
  spec is_repeat = (old player).resisting.has(id)
  claim succeeds
    == (@is_daytime(now)
      and not @city.neighborhoods[player.home].adopted.has(id)
      and (is_repeat or old player.resists_spent < @resists_each))

  claim if fails or is_repeat { identical(player, old player) }
  claim if succeeds and not is_repeat { player.resists_spent == old player.resists_spent + 1 }
  claim if succeeds {
    every other: ChangeId {
      player.resisting.has(other) == (other == id or (old player).resisting.has(other))
    }
  }

  if @is_over() { fail Refusal.game_over }
  if @is_night_falling(now) { fail Refusal.night_is_falling }
  if @city.has_adopted(player.home, id) { fail Refusal.already_adopted }
  if player.resisting.has(id) { return }
  if player.resists_spent >= @resists_each { fail Refusal.no_resists_left }
  player.resisting.add(id)
  player.resists_spent += 1
}

// Ends the player's own resistance to a change, if they have one. Nothing is refunded.
pub fn Game.give_up(self, edit player: Player, id: ChangeId, now: Moment) {
  claim succeeds == @is_daytime(now)
  claim identical(player, Player { ..old player, resisting: player.resisting })
  claim every other: ChangeId {
    player.resisting.has(other) == ((old player).resisting.has(other) and (fails or other != id))
  }

  if @is_over() { fail Refusal.game_over }
  if @is_night_falling(now) { fail Refusal.night_is_falling }
  player.resisting.swap_remove(id)
}

// Passes one night. The caller names the generation that it ends, so that a second click, or one
// that crosses with midnight, doesn't end another.
pub fn Game.end_generation(edit self, generation: Int, resisted: Resisted, now: Moment) {
  claim succeeds == (generation == old @city.generation and (old self).is_daytime(now))
  claim if succeeds { @is_one_night_after(old self) } else { identical(self, old self) }
  claim if succeeds {
    @next_night == if generation == @nights { none } else { old @next_night }
  }

  if @is_over() { fail Refusal.game_over }
  if generation != @city.generation { fail Refusal.wrong_generation }
  if @is_night_falling(now) { fail Refusal.night_is_falling }
  @pass_night(resisted)
}

// Passes the night that's due. The next is counted from this one and not from the clock, so a
// server that was down makes up each night that it missed.
pub fn Game.pass_midnight(edit self, resisted: Resisted, now: Moment) {
  claim @is_one_night_after(old self)
  claim old @next_night is some(due)
    and due <= now
    and @next_night
      == if old @city.generation == @nights { none } else { midnight.after(due, @time_zone) }

  due = @next_night else panic("only a game with a next night is due")
  if now < due { panic("the job waits until a night is due") }
  if @is_over() { panic("a game that's over has no next night") }
  @next_night = midnight.after(due, @time_zone)
  @pass_night(resisted)
}

fn Game.pass_night(edit self, resisted: Resisted) {
  @city.pass_night(resisted)
  if @is_over() { @next_night = none }
}

// Pauses or resumes the midnights. Those that go by in a pause aren't made up.
pub fn Game.set_nightly(edit self, is_nightly: Bool, now: Moment) {
  claim succeeds == (old self).is_daytime(now)
  claim identical(self, Game { ..old self, next_night: @next_night })
  claim if succeeds { (@next_night is not none) == is_nightly }

  // A midnight that's coming isn't put off, and one that has come is never lost.
  claim if old @next_night is some(due) and (is_nightly or due <= now) { @next_night == due }

  if @is_over() { fail Refusal.game_over }
  if @is_night_falling(now) { fail Refusal.night_is_falling }
  @next_night = if is_nightly { @next_night else midnight.after(now, @time_zone) } else { none }
}

// Lets new players join, or stops them. Those who have a seat play on.
pub fn Game.set_open(edit self, is_open: Bool) {
  claim succeeds == (old @city.generation <= old @nights)
  claim identical(self, Game { ..old self, is_open: if succeeds { is_open } else { old @is_open } })

  if @is_over() { fail Refusal.game_over }
  @is_open = is_open
}

// Opens a bridge or closes a road. Today counts at whatever amount stands when its night comes.
pub fn Game.set_contact(edit self, a: Place, b: Place, amount: Contact, now: Moment) {
  require a < @city.neighborhoods.size and b < @city.neighborhoods.size and a != b
  claim succeeds == (old self).is_daytime(now)
  claim identical(self, Game { ..old self, city: @city })
  claim if succeeds {
    @city.is_with_contact(old @city, a, b, amount)
  } else {
    identical(self, old self)
  }

  if @is_over() { fail Refusal.game_over }
  if @is_night_falling(now) { fail Refusal.night_is_falling }
  @city.set_contact(a, b, amount)
}

// ## What the claims compare with

// Whether the game is still on, with no night waiting to pass.
spec fn Game.is_daytime(self, now: Moment) -> Bool {
  @city.generation <= @nights and if @next_night is some(due) { now < due }
}

spec fn Game.has_launched_today(self, player: Player) -> Bool {
  any id in player.launched {
    @city.launches.get(id) is some(launch)
      and @city.neighborhoods.get(launch.home)?.adopted.get(id)?.generation == @city.generation
  }
}

// Whether just one of the game's nights has passed, and its settings are as they were.
spec fn Game.is_one_night_after(self, earlier: Game) -> Bool {
  earlier.city.generation <= earlier.nights
    and @city.generation == earlier.city.generation + 1
    and @city.launches == earlier.city.launches
    and identical(self, Game { ..earlier, city: @city, next_night: @next_night })
}
