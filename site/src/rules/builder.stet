// How the builder chooses three balls for a snowman. Widths are in centimeters.
import ./finds { Kind, keepsakes }

// A smaller ball has no room for a face.
pub const smallest_head = 20

// The builder won't stack three balls whose shape is worse than this.
pub const poorest_shape = 50

// What the builder knows of a ball.
pub data Offer { width: Int, is_within_reach: Bool, carried: List<Kind> = [] }

// Three balls from the bottom up, each given by its position in the order thrown.
pub data Trio { base: Int, body: Int, head: Int }

// The widths of three balls, from the bottom up.
pub type Widths = (Int, Int, Int)

// How near three widths are to 4 : 3 : 2, as a percentage. A point is lost for each hundredth of
// the base's width by which the body or the head is off, so only the exact ratio gets 100.
pub fn shape_of(base: Int, body: Int, head: Int) -> Int {
  claim 0 <= result <= 100
  claim (result == 100) == (base > 0 and 4 * body == 3 * base and 2 * head == base)

  // Each score is reached just when the widths are off by no more than it allows.
  claim every score in 1..=100 {
    (result >= score) == (base > 0 and misfit(base, body, head) <= (100 - score) * base)
  }

  if base <= 0 { return 0 }
  max(0, 100 - (25 * quarters_off(base, body, head)).ceil_div(base))
}

fn quarters_off(base: Int, body: Int, head: Int) -> Int {
  (4 * body - 3 * base).abs() + (4 * head - 2 * base).abs()
}

// How far the body is from 75% of the base and the head from 50%, in hundredths of a centimeter.
pub spec fn misfit(base: Int, body: Int, head: Int) -> Int {
  (100 * body - 75 * base).abs() + (100 * head - 50 * base).abs()
}

// The first widths are at least as near to 4 : 3 : 2, for the size of their base. Nothing is
// rounded.
pub spec fn is_as_near(near: Widths, far: Widths) -> Bool {
  misfit(near.0, near.1, near.2) * far.0 <= misfit(far.0, far.1, far.2) * near.0
}

// Nearer widths never get a lower score. So size alone neither wins nor loses a point.
pub proof fn nearer_never_scores_less(near: Widths, far: Widths) {
  require near.0 > 0 and far.0 > 0
  require is_as_near(near, far)
  claim shape_of(near.0, near.1, near.2) >= shape_of(far.0, far.1, far.2)

  // The nearer widths are within the points that the further ones lost.
  lost = 100 - shape_of(far.0, far.1, far.2)
  if lost < 100 {
    prove misfit(near.0, near.1, near.2) * far.0 <= lost * far.0 * near.0
  }
}

pub spec fn widths_of(offers: [Offer], trio: Trio) -> Widths {
  (offers[trio.base].width, offers[trio.body].width, offers[trio.head].width)
}

pub fn Trio.shape(self, offers: [Offer]) -> Int {
  shape_of(offers[@base].width, offers[@body].width, offers[@head].width)
}

pub fn Trio.height(self, offers: [Offer]) -> Int {
  offers[@base].width + offers[@body].width + offers[@head].width
}

// The rule for a snowman, which `best_trio` is proved against. It spells out README.md's limits, so
// that a slip in a constant can't change the rule along with the code.
pub spec fn can_stand(offers: [Offer], trio: Trio) -> Bool {
  0 <= trio.base < offers.size
    and 0 <= trio.body < offers.size
    and 0 <= trio.head < offers.size
    and trio.base != trio.body
    and trio.body != trio.head
    and trio.base != trio.head
    and offers[trio.base].is_within_reach
    and offers[trio.body].is_within_reach
    and offers[trio.head].is_within_reach
    and offers[trio.base].width >= offers[trio.body].width >= offers[trio.head].width >= 20
    and trio.shape(offers) >= 50
}

// The stars that a trio would earn.
pub spec fn stars_for(offers: [Offer], trio: Trio) -> Int {
  is_shapely = trio.shape(offers) >= 90
  1 + (if is_shapely { 1 } else { 0 }) + (if has_keepsakes(offers, trio) { 1 } else { 0 })
}

spec fn has_keepsakes(offers: [Offer], trio: Trio) -> Bool {
  carries(offers, trio, :carrot) and carries(offers, trio, :scarf) and carries(offers, trio, :hat)
}

pub spec fn carries(offers: [Offer], trio: Trio, kind: Kind) -> Bool {
  offers[trio.base].carried.has(kind)
    or offers[trio.body].carried.has(kind)
    or offers[trio.head].carried.has(kind)
}

pub spec fn is_as_good(offers: [Offer], trio: Trio, other: Trio) -> Bool {
  (ours, theirs) = (widths_of(offers, trio), widths_of(offers, other))
  is_as_near(ours, theirs) and (wins_tie(offers, trio, other) or not is_as_near(theirs, ours))
}

spec fn wins_tie(offers: [Offer], trio: Trio, other: Trio) -> Bool {
  extra_stars = stars_for(offers, trio) - stars_for(offers, other)
  if extra_stars != 0 { return extra_stars > 0 }
  (ours, theirs) = (widths_of(offers, trio), widths_of(offers, other))
  extra_height = ours.0 + ours.1 + ours.2 - (theirs.0 + theirs.1 + theirs.2)
  if extra_height != 0 { return extra_height > 0 }
  (trio.base, trio.body, trio.head) <= (other.base, other.body, other.head)
}

// Returns the best-proportioned trio that can stand. An exact tie goes to the one with more stars,
// then to the taller, and then to the earlier base, body and head.
pub fn best_trio(offers: [Offer]) -> Trio? {
  claim if result is some(best) { can_stand(offers, best) }
  claim every other: Trio {
    if can_stand(offers, other) { result is some(best) and is_as_good(offers, best, other) }
  }

  var best: Trio? = none
  for base in 0..offers.size {
    for body in 0..offers.size {
      for head in 0..offers.size {
        invariant is_best_before(offers, best, base, body, head)

        trio = Trio { base, body, head }
        if trio.is_suitable(offers) and trio.beats(best, offers) {
          proof beats_all_that_its_rival_did(offers, trio, best)
          best = trio
        }
      }
    }
  }

  best
}

// No trio that the search has passed on its way to this one is better than `best`.
spec fn is_best_before(offers: [Offer], best: Trio?, base: Int, body: Int, head: Int) -> Bool {
  every other: Trio {
    if can_stand(offers, other) and (other.base, other.body, other.head) < (base, body, head) {
      best is some(trio) and is_as_good(offers, trio, other)
    }
  }
}

// This is why the search only has to compare each trio with the best so far.
proof fn beats_all_that_its_rival_did(offers: [Offer], trio: Trio, rival: Trio?) {
  require can_stand(offers, trio)
  require if rival is some(best) { can_stand(offers, best) and is_as_good(offers, trio, best) }
  claim every other: Trio {
    if can_stand(offers, other) and rival is some(best) and is_as_good(offers, best, other) {
      is_as_good(offers, trio, other)
    }
  }
}

fn Trio.is_suitable(self, offers: [Offer]) -> Bool {
  if @base == @body or @body == @head or @base == @head { return false }
  (base, body, head) = (offers[@base], offers[@body], offers[@head])
  if not (base.is_usable() and body.is_usable() and head.is_usable()) { return false }
  head.width <= body.width <= base.width and @shape(offers) >= poorest_shape
}

pub fn Offer.is_usable(self) -> Bool { @is_within_reach and @width >= smallest_head }

fn Trio.beats(self, rival: Trio?, offers: [Offer]) -> Bool {
  // The search compares only trios that can stand, and meets the earlier ones first.
  proved require can_stand(offers, self)
  proved require if rival is some(best) {
    can_stand(offers, best) and (best.base, best.body, best.head) < (@base, @body, @head)
  }

  claim if rival is some(best) { result == not is_as_good(offers, best, self) }

  other = rival else return true

  // Scores are rounded, and so can hide a difference. This compares the two fractions exactly.
  ours = @quarters_off(offers) * offers[other.base].width
  theirs = other.quarters_off(offers) * offers[@base].width
  if ours != theirs { return ours < theirs }

  // The two have the same shape, so only their dress can make a difference to their stars.
  proof nearer_never_scores_less(widths_of(offers, self), widths_of(offers, other))
  proof nearer_never_scores_less(widths_of(offers, other), widths_of(offers, self))
  (@is_dressed(offers), @height(offers)) > (other.is_dressed(offers), other.height(offers))
}

fn Trio.is_dressed(self, offers: [Offer]) -> Bool {
  claim result == has_keepsakes(offers, self)

  carried = offers[@base].carried + offers[@body].carried + offers[@head].carried
  keepsakes.all(kind => carried.has(kind))
}

fn Trio.quarters_off(self, offers: [Offer]) -> Int {
  quarters_off(offers[@base].width, offers[@body].width, offers[@head].width)
}
