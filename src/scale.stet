// What a profile's rows and columns stand for on the ice.

pub type Meters = Decimal(4)
pub type Step = Meters where 0 < it <= 10_000, "has to be above 0 and at most 10000 meters"

// Row 0 is at the surface, and column 0 is at the start of the route.
pub data Scale { row_height: Step, column_width: Step }

pub fn Scale.depth(self, rows: Int) -> Meters { @row_height * rows }

pub fn Scale.distance(self, columns: Int) -> Meters { @column_width * columns }

// A depth that's halfway between two rows goes to the deeper.
pub fn Scale.nearest_row(self, depth: Meters) -> Int {
  require depth >= 0

  height = @row_height.units
  depth.units / height + Int(2 * (depth.units % height) >= height)
}

expect Scale { row_height: 0.05, column_width: 1 }.nearest_row(1.0249) == 20
expect Scale { row_height: 0.05, column_width: 1 }.nearest_row(1.025) == 21
