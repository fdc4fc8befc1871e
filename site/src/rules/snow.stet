// The account of all the snow on a hill. Only this file can move a unit from one place to another.

pub type Units = Int where it >= 0

// The smallest ball is packed from this much snow.
pub const fistful = 4

// `ground` has the depth of each cell, and `balls` has the snow in each ball, in the order thrown.
pub type Snow {
  pub readonly ground: List<Units>,
  pub readonly balls: List<Units>,
  pub readonly melted: Units,
  pub readonly fallen: Int,
}
  // Every unit that fell is on the ground, in a ball or melted.
  claim @ground.sum() + @balls.sum() + @melted == @fallen

pub fn Snow.new(take ground: List<Units>) -> Snow {
  claim result.ground == ground and result.balls.is_empty() and result.melted == 0

  fallen = ground.sum()
  Snow { ground, balls: [], melted: 0, fallen }
}

// Packs a new ball from a fistful of a cell's snow.
pub fn Snow.pack_fistful(edit self, cell: Int) {
  require 0 <= cell < @ground.size and @ground[cell] >= fistful
  claim @balls == old @balls + [fistful]
  claim @ground[cell] == old @ground[cell] - fistful
  claim is_same_but_for(cell, @ground, old @ground)
  claim @melted == old @melted and @fallen == old @fallen

  @ground[cell] -= fistful
  @balls.push(fistful)
}

pub fn Snow.total_on(self, cells: [Int]) -> Int { cells.sum(cell => @ground[cell]) }

// Scrapes a new ball together from these cells in turn, until it has `units`.
pub fn Snow.scrape(edit self, cells: [Int], units: Units) {
  proved require cells.all_distinct(cell => cell)
  require @total_on(cells) >= units
  claim @balls == old @balls + [units]
  claim @melted == old @melted and @fallen == old @fallen
  claim @ground.size == old @ground.size
  claim every cell in 0..@ground.size {
    @ground[cell] == old @ground[cell] or (@ground[cell] < old @ground[cell] and cells.has(cell))
  }

  // No cell is touched until those before it are bare.
  claim every later in 0..cells.size {
    every earlier in 0..later {
      @ground[cells[later]] == old @ground[cells[later]] or @ground[cells[earlier]] == 0
    }
  }

  var gathered = 0
  for at, cell in cells {
    invariant gathered == min(units, cells[..at].sum(done => old @ground[done]))
    invariant every later in at..cells.size { @ground[cells[later]] == old @ground[cells[later]] }
    invariant gathered == units or every done in 0..at { @ground[cells[done]] == 0 }

    taken = min(@ground[cell], units - gathered)
    @ground[cell] -= taken
    gathered += taken
  }

  @balls.push(gathered)
}

// Moves all of a cell's snow into a ball.
pub fn Snow.strip(edit self, cell: Int, ball: Int) {
  require 0 <= cell < @ground.size and 0 <= ball < @balls.size
  claim @ground[cell] == 0 and @balls[ball] == old @balls[ball] + old @ground[cell]
  claim is_same_but_for(cell, @ground, old @ground) and is_same_but_for(ball, @balls, old @balls)
  claim @melted == old @melted and @fallen == old @fallen

  // Bare ground adds nothing.
  claim if old @ground[cell] == 0 { @balls == old @balls }

  @balls[ball] += @ground[cell]
  @ground[cell] = 0
}

// Moves all the snow on a path into a ball.
pub fn Snow.strip_all(edit self, path: [Int], ball: Int) {
  require 0 <= ball < @balls.size
  claim @ground.size == old @ground.size
  claim every cell in 0..@ground.size {
    @ground[cell] == if path.has(cell) { 0 } else { old @ground[cell] }
  }

  claim is_same_but_for(ball, @balls, old @balls) and @balls[ball] >= old @balls[ball]
  claim @melted == old @melted and @fallen == old @fallen

  claim if @ground == old @ground { @balls == old @balls }

  for cell in path { @strip(cell, ball) }
}

// Melts as many units from each cell as `heat` has for it, or all that's there if that's less.
pub fn Snow.thaw(edit self, heat: [Units]) {
  require heat.size == @ground.size
  claim @ground.size == old @ground.size
  claim every cell in 0..heat.size { @ground[cell] == max(0, old @ground[cell] - heat[cell]) }
  claim @balls == old @balls and @fallen == old @fallen and @melted >= old @melted

  for cell in 0..heat.size {
    lost = min(@ground[cell], heat[cell])
    @ground[cell] -= lost
    @melted += lost
  }
}

spec fn is_same_but_for(changed: Int, after: [Units], before: [Units]) -> Bool {
  after.size == before.size and every i in 0..after.size { i == changed or after[i] == before[i] }
}
