// The route that tells players which sounds, groups and shifts there are.
import json { Json }
import server/http { Anyone }
import server/verbs { Verbs }
import ./sounds { Group, Shift, Sound }

pub fn add_routes(edit router: http.Router<Text>) { router.read("GET /sounds", show) }

data Alphabet is Json { sounds: Text, groups: Map<Text, Text>, shifts: Map<Text, Map<Text, Text>> }

fn show(_: Anyone) -> Alphabet {
  Alphabet {
    sounds: sounds.spell(Sound.all),
    groups: Map.of(Group.all, group => (copy group.name, members(group))),
    shifts: Map.of(Shift.all, shift => (copy shift.name, steps(shift))),
  }
}

fn members(group: Group) -> Text { sounds.spell(Sound.all.filter(sound => group.has(sound))) }

fn steps(shift: Shift) -> Map<Text, Text> {
  moved = Sound.all.filter(sound => shift.of(sound) != sound)
  Map.of(moved, sound => ("{sound}", "{shift.of(sound)}"))
}
