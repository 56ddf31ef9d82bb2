// The route that a profile was recorded along, and the two ways to go from its drill site.
import ./bands
import ./spans

pub table Direction | sign: Int {
  backward          | -1
  forward           | 1
}

pub fn Direction.opposite(self) -> Direction {
  if self is :forward { :backward } else { :forward }
}

pub data Route { columns: Size, rows: Size, drill_column: Size } where drill_column < columns

// The columns that a walk has to see before it sets out.
pub fn Route.site(self) -> (Size, Size) {
  (max(@drill_column - spans.sight, 0), min(@drill_column + spans.sight + 1, @columns))
}

pub fn Route.last_step(self, direction: Direction) -> Size {
  if direction is :forward { @columns - 1 - @drill_column } else { @drill_column }
}

// Cuts the columns from `first` up to `end` into strips, and lists the first and end of each.
pub fn strips_in(
  first: Size,
  end: Size,
  order: Direction,
  size: bands.StripSize,
) -> List<(Size, Size)> {
  var listed = List<(Size, Size)>()
  for done in 0..end - first by size {
    listed.push(match order {
      :backward => (max(end - done - size, first), end - done)
      :forward => (first + done, min(first + done + size, end))
    })
  }

  listed
}
