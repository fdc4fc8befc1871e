// The attempts that the player has begun and not ended. A throw always goes the same way, so an
// attempt is kept as just its aims.
import json { Json }
import ./aim { Aim, Aims }

// This is the form that browsers have stored, with the two halves of each hill's Aims apart. Both
// go by the hill's name.
pub data Unfinished { aims: Map<Text, List<Aim>> = Map(), later_aims: Map<Text, List<Aim>> = Map() }
pub Unfinished is Json

pub fn Unfinished.at(self, hill: Str) -> Aims {
  Aims { thrown: @aims.get(hill) else [], later: @later_aims.get(hill) else [] }
}

pub fn Unfinished.keep(edit self, hill: Str, aims: Aims) {
  claim @aims.get(hill) == aims.thrown and @later_aims.get(hill) == aims.later
  claim is_same_but_for(hill, self, old self)

  @aims[hill] = aims.thrown
  @later_aims[hill] = aims.later
}

// Another tab may have kept a different attempt at the same hill since, and that one stays.
pub fn Unfinished.forget(edit self, hill: Str, aims: Aims) {
  claim is_same_but_for(hill, self, old self)

  if @at(hill) != aims { return }
  _ = @aims.swap_remove(hill)
  _ = @later_aims.swap_remove(hill)
}

spec fn is_same_but_for(hill: Str, after: Unfinished, before: Unfinished) -> Bool {
  every name: Text {
    name == hill
      or (after.aims.get(name) == before.aims.get(name)
        and after.later_aims.get(name) == before.later_aims.get(name))
  }
}
