// Draws the floor and its dancers.
import extra/tui { Color, Frame, Style }
import ./dancers { Couple, Dancer }
import ./floor { Floor }
import ./grid { Direction }
import ./motion { Motion, Pose }

table color_of(couple: Couple) -> Color {
  :a => :red
  :b => :green
  :c => :cyan
  :d => :yellow
}

table arrow(facing: Direction) -> Str {
  :north => "▲"
  :east  => "►"
  :south => "▼"
  :west  => "◄"
}

// How the grid is laid over a frame: the cell of its first spot, and the cells from one to the
// next.
data Scale { left: Int, top: Int, across: Int, down: Int }

fn Scale.to_fit(columns: Size, rows: Size) -> Scale {
  down = ((rows - 2) / grid.size).clamp(1, 6)
  across = ((columns - 2) / grid.size).clamp(5, 2 * down + 3)
  Scale { left: (columns - 1 - 3 * across) / 2, top: (rows - 1 - 3 * down) / 2, across, down }
}

fn Scale.cell(self, column: F64, row: F64) -> (Int, Int) {
  (@left + nearest_cell(column * F64(@across)), @top + nearest_cell(row * F64(@down)))
}

fn Scale.arrow_cell(self, pose: Pose) -> (Int, Int) {
  (x, y) = @cell(pose.column, pose.row)

  // A short frame has no room for two arrows between rows, so they go beside the dancers.
  side: Direction = if @down < 3 and pose.facing.is_parallel_to(:north) {
    :east
  } else {
    pose.facing
  }

  (x + 2 * side.columns, y + side.rows)
}

// A half goes right or down, where the frame has any spare cell.
fn nearest_cell(offset: F64) -> Int { (offset + 0.5).floor().to_int_clamped(-1000, 1000) }

// Whether a frame of that size has room for every dancer and arrow, where they are just now.
pub fn fits(columns: Size, rows: Size, motion: Motion) -> Bool {
  scale = Scale.to_fit(columns, rows)
  Dancer.all.all(dancer => {
    pose = motion.pose(dancer)
    (x, y) = scale.cell(pose.column, pose.row)
    cells = [(x - 1, y), (x + 1, y), scale.arrow_cell(pose)]
    cells.all(((column, row)) => 0 <= column < columns and 0 <= row < rows)
  })
}

pub fn draw(edit frame: Frame, motion: Motion) {
  scale = Scale.to_fit(frame.columns, frame.rows)
  for row in 0..grid.size {
    for column in 0..grid.size {
      (x, y) = scale.cell(F64(column), F64(row))
      frame.put(x, y, "·", Style { dim: true })
    }
  }

  // Each layer is finished before the next, so that an arrow never hides a dancer.
  for dancer in Dancer.all { draw_home_mark(edit frame, scale, dancer) }
  for dancer in Dancer.all { draw_arrow(edit frame, scale, dancer, motion.pose(dancer)) }
  for dancer in Dancer.all {
    pose = motion.pose(dancer)
    (x, y) = scale.cell(pose.column, pose.row)
    frame.put(x - 1, y, dancer.badge(), Style {
      color: color_of(dancer.couple),
      bold: true,
      reverse: dancer.is_boy,
    })
  }
}

// Writes a dancer's letter on the wall behind their home spot.
fn draw_home_mark(edit frame: Frame, scale: Scale, dancer: Dancer) {
  (spot, behind) = (Floor.home().spot(dancer), Floor.home().facing(dancer).opposite)
  (x, y) = scale.cell(F64(spot.column), F64(spot.row))
  frame.put(x + 4 * behind.columns, y + 2 * behind.rows, dancer.letter, Style {
    color: color_of(dancer.couple),
    dim: true,
  })
}

fn draw_arrow(edit frame: Frame, scale: Scale, dancer: Dancer, pose: Pose) {
  (x, y) = scale.arrow_cell(pose)
  frame.put(x, y, arrow(pose.facing), Style { color: color_of(dancer.couple) })
}
