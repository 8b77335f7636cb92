// Translations, counted in twelfths of a cell edge.

pub const twelfths_per_cell = 12

pub type Twelfths = Int where 0 <= it < twelfths_per_cell

pub data Vector { x: Int, y: Int, z: Int }

// A translation that has been reduced into the cell.
pub data Translation { x: Twelfths, y: Twelfths, z: Twelfths }

pub const no_translation = Translation { x: 0, y: 0, z: 0 }

pub spec fn is_whole_cells(x: Int, y: Int, z: Int) -> Bool {
  x % 12 == 0 and y % 12 == 0 and z % 12 == 0
}

pub fn Vector.reduced(self) -> Translation {
  claim 0 <= result.x <= 11 and 0 <= result.y <= 11 and 0 <= result.z <= 11
  claim is_whole_cells(result.x - @x, result.y - @y, result.z - @z)

  Translation {
    x: @x.floor_mod(twelfths_per_cell),
    y: @y.floor_mod(twelfths_per_cell),
    z: @z.floor_mod(twelfths_per_cell),
  }
}

pub fn Translation.plus(self, other: Translation) -> Translation {
  claim is_whole_cells(@x + other.x - result.x, @y + other.y - result.y, @z + other.z - result.z)

  Vector { x: @x + other.x, y: @y + other.y, z: @z + other.z }.reduced()
}

pub fn Translation.minus(self, other: Translation) -> Translation {
  claim result.plus(other) == self

  Vector { x: @x - other.x, y: @y - other.y, z: @z - other.z }.reduced()
}
