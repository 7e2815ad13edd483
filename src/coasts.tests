// Generated coasts with bays in known places, for judging how well an outline follows them.
import math { tau }
import random
import ./geometry { Bounds }
import ./marks { Marks }
import ./people { People }

const side = 64

// Who lives in the unmarked cells.
pub type Settlement =
  | nobody
  | even
  | open_water  // The bays are empty, and the land around them isn't.
  | towns       // Most cells have a few people, and some have crowds.

pub data Coast {
  marks: Marks,
  population: List<People>,
  bays: List<List<Int>>,  // the indexes of each bay's cells, without those near its shore
}

// A round island with a ragged shore, and one or two bays that face any way. Each bay is 12 to 16
// cells wide, and about 20 deep.
pub fn coast(seed: Int, bay_count: Int, settlement: Settlement) -> Coast {
  var rng = random.new(seed)
  (heading, half_width) = (tau * rng.float(), 6.0 + 2.0 * rng.float())
  var cells = List<Bool>(), population = List<People>()
  var bays = List.filled(bay_count, List<Int>())
  for index in 0..side * side {
    (x, y) = (F64(index % side - side / 2), F64(index / side - side / 2))
    radius = (x * x + y * y).sqrt()

    // How far the cell is from the shore, which is negative if it's unmarked.
    var inland = 27.0 - radius, is_in_bay = false
    for bay in 0..bay_count {
      angle = heading + tau * F64(bay) / F64(bay_count)
      (along, across) = (x * angle.cos() + y * angle.sin(), y * angle.cos() - x * angle.sin())
      offshore = min(along - 5.0, half_width - across.abs())
      inland = min(inland, -offshore)
      is_in_bay = is_in_bay or offshore > 0.0
      if offshore > 2.0 and radius < 24.0 { bays[bay].push(index) }
    }

    cells.push(inland > 2.0 * rng.float() - 1.0)
    population.push(
      People.units(
        1000 * match settlement {
          :nobody => 0
          :even => 10
          :open_water => if is_in_bay { 0 } else { 10 }
          :towns => town(edit rng)
        }
      )
    )
  }

  Coast { marks: Marks { columns: side, rows: side, cells }, population, bays }
}

// The same coast, on a grid that ends this many cells from the marks. Nobody lives on new ground.
pub fn Coast.with_margin(self, margin: Int) -> Coast {
  var bounds = Bounds { west: side, south: side, east: 0, north: 0 }
  for index, is_marked in @marks.cells {
    (x, y) = (index % side, index / side)
    if is_marked {
      bounds = bounds.around(Bounds { west: x, south: y, east: x + 1, north: y + 1 })
    }
  }

  (west, south) = (bounds.west - margin, bounds.south - margin)
  (columns, rows) = (bounds.east + margin - west, bounds.north + margin - south)
  sources = List.filled_by(columns * rows, i => {
    (x, y) = (west + i % columns, south + i / columns)
    if 0 <= x < side and 0 <= y < side { some(y * side + x) } else { none }
  })

  Coast {
    marks: Marks { columns, rows, cells: sources.map(at => at is some(i) and @marks.cells[i]) },
    population: sources.map(at => if at is some(i) { @population[i] } else { People.units(0) }),
    bays: @bays.map(bay => bay.map(i => (i / side - south) * columns + i % side - west)),
  }
}

// A winding shore from west to east, in 3 to 8 patches. People live all about, evenly or in towns.
pub fn broken_shore(seed: Int) -> (Marks, List<People>) {
  var rng = random.new(seed)
  (columns, rows, patches) = (120, 60, 3 + seed % 6)
  (wavelength, phase) = (35.0 + 45.0 * rng.float(), tau * rng.float())
  (swing, half_width) = (8.0 + 10.0 * rng.float(), 2.5 + 3.0 * rng.float())
  gaps = List.filled_by(patches - 1, i => (i + 1) * columns / patches + rng.between(-4, 1))
  cells = List.filled_by(columns * rows, index => {
    (x, y) = (index % columns, index / columns)
    angle = phase + tau * F64(x) / wavelength
    shore = F64(rows / 2) + swing * angle.sin() + 3.0 * (2.7 * angle).sin()
    3 <= x < columns - 3
      and not gaps.any(gap => gap <= x < gap + 2 + gap % 3)
      and (F64(y) - shore).abs() < half_width + rng.float()
  })

  population =
    cells.map(_ => People.units(1000 * if seed / 6 % 2 == 0 { 10 } else { town(edit rng) }))
  (Marks { columns, rows, cells }, population)
}

fn town(edit rng: random.Rng) -> Int {
  rng.below(if rng.chance(0.05) { 500 } else { 10 })
}
