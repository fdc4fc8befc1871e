// Where the balls' tags go, so that each can be read and is plainly its own ball's. Everything is
// in the picture's units.
import math { tau }
import ../rules/vector { Vector }
import ./pill { Pill, room_for }

// If a tag `is_tied`, a line joins it to `pin`, which is on its ball.
pub data Tag { words: Text, pill: Pill, ball: Pill, pin: Vector, is_tied: Bool = false }

// A tag in its usual place, just above its ball.
pub fn Tag.new(words: Str, ball: Pill, text_size: F64) -> Tag {
  pill = beside(ball, room_for(words, ball.center, 0.9 * text_size), 0, 0)
  Tag { words, pill, ball, pin: ball.center - Vector(0.0, 0.6 * ball.radius) }
}

const bearings = 20
const most_steps = 30

// Moves a pill round a ball, from a `bearing` of 0 at the top, and some `steps` away from it.
fn beside(ball: Pill, pill: Pill, bearing: Int, steps: Int) -> Pill {
  angle = F64(bearing) * tau / F64(bearings)
  distance = ball.radius + pill.radius * (1.185 + 0.5 * F64(steps))
  offset = Vector(angle.sin() * (distance + pill.stretch), -angle.cos() * distance)
  Pill { ..pill, center: ball.center + offset }
}

// Moves the tags clear of each other and of the `marks`.
pub fn spread(tags: [Tag], marks: [Pill]) -> List<Tag> {
  // Round a heap of small balls, the first tags can wall in the others' lines. Starting them
  // further out leaves room between them.
  var best = settle(tags, marks, 0)
  for first_steps in [8, 16] {
    if hidden_lines(best) == 0 { break }
    wider = settle(tags, marks, first_steps)
    if hidden_lines(wider) < hidden_lines(best) { best = wider }
  }

  best
}

// The first time that a tag is placed, it can't allow for the later ones, so each is tried again.
fn settle(tags: [Tag], marks: [Pill], first_steps: Int) -> List<Tag> {
  balls = tags.map(tag => tag.ball)
  var placed = List<Tag>()
  for tag in tags {
    placed.push(place(tag, placed, balls, marks, fewest_steps: first_steps))
  }

  for _ in 0..2 {
    for i, tag in tags {
      placed[i] = place(tag, placed[..i] + placed[i + 1..], balls, marks)
    }
  }

  placed
}

fn hidden_lines(tags: [Tag]) -> Int {
  tags.count(tag => tags.any(other => other != tag and tag.runs_into(other.pill)))
}

// The plainest place for a tag that's clear of the `others` and the `marks`. If the picture is too
// small to have one, the tag stays where it is.
pub fn place(tag: Tag, others: [Tag], balls: [Pill], marks: [Pill], fewest_steps: Int = 0) -> Tag {
  strangers = balls.filter(ball => ball != tag.ball)
  obstacles = others.map(other => other.pill) + marks
  unit = tag.pill.radius
  var best = tag, least = F64.infinity()
  for steps in fewest_steps..most_steps {
    for bearing in 0..bearings {
      // Every cost is counted in steps away from the ball.
      distance = F64(steps) + 0.15 * F64(min(bearing, bearings - bearing))
      if distance >= least { continue }
      pill = beside(tag.ball, tag.pill, bearing, steps)
      is_clear = obstacles.all(obstacle => pill.gap_to(obstacle) >= 0.15 * unit)
      if not is_clear or not pill.is_in_picture() { continue }

      crowding = strangers.sum(ball => max(0.0, 0.4 - pill.gap_to(ball) / unit))
      moved = Tag { ..tag, pill, is_tied: distance + crowding > 0.0 }
      cost = distance + 3.0 * crowding + others.sum(other => tangle(moved, other))
      if cost < least {
        best = moved
        least = cost
      }
    }
  }

  best
}

// A line that runs under another tag is hard to follow, and one that passes another's pin might be
// thought to end there.
fn tangle(tag: Tag, other: Tag) -> F64 {
  if tag.runs_into(other.pill) or other.runs_into(tag.pill) { return 30.0 }
  if tag.runs_into(Pill { center: other.pin, radius: 0.7 * tag.pill.radius }) { 6.0 } else { 0.0 }
}

fn Tag.runs_into(self, pill: Pill) -> Bool {
  run = @pill.center - @pin
  [-pill.stretch, 0.0, pill.stretch].any(aside => {
    offset = pill.center + Vector(aside, 0.0) - @pin
    nearest = run * (offset.dot(run) / run.dot(run)).clamp(0.0, 1.0)
    nearest.distance_to(offset) < 1.1 * pill.radius
  })
}
