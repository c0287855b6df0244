// The algae, which take carbon from the air wherever the sun reaches them.
import ./dice { Dice }
import ./units { Column, Depth, Light, Lighting, column_count, light_at, meter }

pub const row_count = 12
pub const row_height = 10 * meter
pub const deepest = row_count * row_height

// The carbon in one cell's algae.
pub const richest = 900
pub type Stock = Int where 0 <= it <= richest

// The most that each row can hold. As in the real ocean, the richest is some way down.
const capacity: [Stock; row_count] = [560, 700, 840, 900, 900, 840, 740, 600, 440, 280, 150, 60]

// Algae need more light than a moon or a lamp gives.
const least_light = 4100

// The cells come in rows from the top.
pub type Algae { pub readonly cells: List<Stock> } where cells.size == row_count * column_count

pub fn Algae.new() -> Algae { Algae { cells: List.filled(row_count * column_count, 0) } }

pub fn Algae.carbon(self) -> Int { @cells.sum() }

// Grows for a minute.
pub fn Algae.grow(edit self, edit air: Size, lighting: Lighting, edit dice: Dice) {
  claim air + @carbon() == old air + old @carbon()
  claim every cell, stock in old @cells { @cells[cell] >= stock }

  for cell in 0..row_count * column_count {
    invariant air + @cells.sum() == old air + old @cells.sum()

    row = cell / column_count
    light = light_at(lighting[cell % column_count], row * row_height)
    gain = growth(max(capacity[row] - @cells[cell], 0), light, edit dice)
    if 0 < gain <= air {
      @cells[cell] += gain
      air -= gain
    }
  }
}

// Growth slows as the cell fills. A fraction of a unit is rounded up or down by chance.
fn growth(room: Stock, light: Light, edit dice: Dice) -> Stock {
  if light <= least_light { return 0 }
  thousandths = room * (light - least_light) / 200
  min((thousandths + dice.below(1000)) / 1000, room)
}

// Tries to take one unit, which is likelier where the algae are thicker.
pub fn Algae.bite(edit self, column: Column, depth: Depth, edit dice: Dice) -> Bool {
  claim @carbon() == old @carbon() - (if result { 1 } else { 0 })
  claim if result { depth < 120 * meter }

  if depth >= deepest { return false }
  cell = depth / row_height * column_count + column
  if dice.below(2 * richest) >= @cells[cell] { return false }
  @cells[cell] -= 1
  true
}
