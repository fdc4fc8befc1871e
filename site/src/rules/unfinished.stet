// The attempts that the player has begun and not ended. A throw always goes the same way, so an
// attempt is kept as just its aims.
import json { Json }
import ./aim { Aim }

// `aims` goes by the hill's name.
pub data Unfinished { aims: Map<Text, List<Aim>> = Map() }
pub Unfinished is Json

pub fn Unfinished.keep(edit self, hill: Str, aims: [Aim]) { @aims[hill] = aims }

// Another tab may have kept a different attempt at the same hill since, and that one stays.
pub fn Unfinished.forget(edit self, hill: Str, aims: [Aim]) {
  if @aims.get(hill) is some(kept) and kept == aims { _ = @aims.swap_remove(hill) }
}
