// Where each thing that the three balls collected ends up on the snowman.
import ./finds { Find, Kind }
import ./snowman { Snowman }

pub type Part = base | body | head
pub type Side = left | right

// The builder moves a few things to where they belong. The rest stay stuck in their own ball.
pub type Spot = crown | neck | nose | eye(Side) | arm(Side) | button(Int) | stuck(Part)

pub data Trimming { find: Find, spot: Spot }

pub fn trimmings_of(snowman: Snowman) -> List<Trimming> {
  // Nothing is left out, used twice or made up.
  claim identical(
    result.map(trimming => trimming.find),
    snowman.base.finds + snowman.body.finds + snowman.head.finds,
  )

  // Each thing is either somewhere that its kind belongs, or still in the ball that picked it up.
  claim every n, trimming in result { belongs(trimming, part_that_brought(snowman, n)) }

  // No two things are put in one spot, where one would hide the other.
  claim are_apart(result)

  var trimmings = List<Trimming>()
  add_all(edit trimmings, snowman.base.finds, :base)
  add_all(edit trimmings, snowman.body.finds, :body)
  add_all(edit trimmings, snowman.head.finds, :head)
  trimmings
}

spec fn part_that_brought(snowman: Snowman, n: Int) -> Part {
  if n < snowman.base.finds.size { return :base }
  if n < snowman.base.finds.size + snowman.body.finds.size { :body } else { :head }
}

spec fn belongs(trimming: Trimming, brought_by: Part) -> Bool {
  match trimming.spot {
    :crown => trimming.find.kind == :hat
    :neck => trimming.find.kind == :scarf
    :nose => trimming.find.kind == :carrot
    :eye(_) | :button(_) => trimming.find.kind == :coal
    :arm(_) => trimming.find.kind == :twig
    :stuck(part) => part == brought_by
  }
}

// The special spots are given out in turn, so the ones that are still to come are all free.
spec fn is_in_turn(trimmings: [Trimming]) -> Bool {
  are_apart(trimmings) and every trimming in trimmings {
    every kind: Kind {
      every later in trimmings.count(other => other.find.kind == kind)..5 {
        special_spot(kind, later) != trimming.spot
      }
    }
  }
}

spec fn are_apart(trimmings: [Trimming]) -> Bool {
  every n, trimming in trimmings {
    trimming.spot is :stuck(_) or every earlier in 0..n { trimmings[earlier].spot != trimming.spot }
  }
}

fn add_all(edit trimmings: List<Trimming>, finds: [Find], part: Part) {
  proved require is_in_turn(trimmings)
  claim is_in_turn(trimmings)

  for find in finds {
    earlier = trimmings.count(trimming => trimming.find.kind == find.kind)
    trimmings.push(Trimming { find, spot: special_spot(find.kind, earlier) else :stuck(part) })
  }
}

table special_spot(kind: Kind, earlier: Int) -> Spot? {
  :hat    | 0     => :crown
  :scarf  | 0     => :neck
  :carrot | 0     => :nose
  :coal   | 0     => :eye(:left)
  :coal   | 1     => :eye(:right)
  :coal   | 2..=4 => :button(earlier - 2)
  :twig   | 0     => :arm(:left)
  :twig   | 1     => :arm(:right)
  _       | _     => none
}
