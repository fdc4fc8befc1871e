// The things that lie on a hill, for a ball to pick up.
import random
import ./grid
import ./hill { Hill }
import ./vector { Vector }

// `size` is how near a ball's edge has to pass, in cells, and `strewn` is how many a hill has at
// random.
pub table Kind | one: Str         | many: Str         | size: F64 | strewn: Int {
  hat          | "hat"            | "hats"            | 3.0       | 0
  scarf        | "scarf"          | "scarves"         | 3.0       | 0
  carrot       | "carrot"         | "carrots"         | 3.0       | 0
  coal         | "lump of coal"   | "lumps of coal"   | 0.8       | 22
  twig         | "twig"           | "twigs"           | 1.5       | 18
  cone         | "pine cone"      | "pine cones"      | 0.8       | 12
  holly        | "sprig of holly" | "sprigs of holly" | 0.8       | 10
  leaf         | "leaf"           | "leaves"          | 0.8       | 110
}

pub const keepsakes: List<Kind> = [:carrot, :scarf, :hat]

// `position` is where it first lay, and `carrier` is the ball that has picked it up. `look` tells
// two of a kind apart, by their color and angle.
pub data Find { kind: Kind, position: Vector, look: Int = 0, carrier: Int? = none }

pub fn strew(hill: Hill) -> List<Find> {
  var rng = random.new(hill.seed)
  var finds = List<Find>()
  for kind in Kind.all {
    for _ in 0..kind.strewn {
      position = Vector(8.0 + rng.float() * (grid.width - 16.0), 12.0 + rng.float() * 122.0)
      finds.push(Find { kind, position, look: finds.size })
    }
  }

  finds.push(Find { kind: :carrot, position: hill.carrot })
  finds.push(Find { kind: :scarf, position: hill.scarf })
  finds.push(Find { kind: :hat, position: hill.hat })
  finds
}

// Lists some finds in words, as in "1 hat, 3 leaves".
pub fn describe(finds: [Find]) -> Text {
  var parts = List<Text>()
  for kind in Kind.all {
    count = finds.count(find => find.kind == kind)
    if count > 0 { parts.push(count.with_noun(kind.one, kind.many)) }
  }

  if parts.is_empty() { "nothing but snow" } else { parts.join(", ") }
}
