// The attempts that the player has begun and not ended. A throw always goes the same way, so an
// attempt is kept as just its aims.
import json { Json }
import ./aim { Aim }

// Both go by the hill's name. `aims` were thrown, and `later_aims` are remembered for the throws to
// come.
pub data Unfinished { aims: Map<Text, List<Aim>> = Map(), later_aims: Map<Text, List<Aim>> = Map() }
pub Unfinished is Json

// A hill's aims, and its later aims.
pub fn Unfinished.at(self, hill: Str) -> (List<Aim>, List<Aim>) {
  (@aims.get(hill) else [], @later_aims.get(hill) else [])
}

pub fn Unfinished.keep(edit self, hill: Str, aims: [Aim], later_aims: [Aim]) {
  claim @aims.get(hill) == aims and @later_aims.get(hill) == later_aims
  claim is_same_but_for(hill, self, old self)

  @aims[hill] = aims
  @later_aims[hill] = later_aims
}

// Another tab may have kept a different attempt at the same hill since, and that one stays.
pub fn Unfinished.forget(edit self, hill: Str, aims: [Aim], later_aims: [Aim]) {
  claim is_same_but_for(hill, self, old self)

  (kept, kept_later) = @at(hill)
  if kept != aims or kept_later != later_aims { return }
  _ = @aims.swap_remove(hill)
  _ = @later_aims.swap_remove(hill)
}

spec fn is_same_but_for(hill: Str, after: Unfinished, before: Unfinished) -> Bool {
  every name: Text {
    name == hill
      or (after.aims.get(name) == before.aims.get(name)
        and after.later_aims.get(name) == before.later_aims.get(name))
  }
}
