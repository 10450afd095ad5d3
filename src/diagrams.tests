// Lets tests set up a floor by drawing it.
import ./dancers { Dancer }
import ./floor { Floor }
import ./grid { Direction, Spot }
import ./model { Bodies, Body }

// The rows are as `Floor.diagram` draws them, with a slash between each and the next.
pub fn sketch(floor: Floor) -> Text {
  floor.diagram().map(line => line.words().list().join(" ")).join(" / ")
}

pub fn floor_of(drawn: Str) -> Floor {
  cells = drawn.words().filter(word => word != "/")
  var floor = Floor.home()
  floor.reshape(if cells[5] == "." { :square } else if cells[1] == "." { :wide } else { :tall })
  for at, cell in cells {
    dancer = Dancer.all.first_where(one => cell.starts_with(one.letter)) else continue
    holder = floor.dancer_at(Spot { column: at % 4, row: at / 4 }) else panic("no such shape")
    floor.exchange(dancer, holder)
    floor.face(dancer, Direction.all["^>v<".bytes.find(cell[1]) else panic("no such arrow")])
  }

  expect sketch(floor) == drawn
  floor
}

// The same dancers, for the model.
pub fn bodies(floor: Floor) -> Bodies {
  Dancer.all.map(dancer => {
    (spot, facing) = (floor.spot(dancer), floor.facing(dancer))
    Body { x: 2 * spot.column - 3, y: 3 - 2 * spot.row, dx: facing.columns, dy: -facing.rows }
  })
}

const arrows = [("^", '▲', 0, -1), (">", '►', 2, 0), ("v", '▼', 0, 1), ("<", '◄', -2, 0)]

// Sketches the dancers in a picture of the usual size, whose first spot is at (`left`, `top`).
pub fn sketch_of_picture(picture: Str, left: Int, top: Int) -> Text {
  cells = picture.lines().map(line => line.char_list())
  rows = [0, 1, 2, 3].map(
    row => [0, 1, 2, 3]
      .map(column => {
        (x, y) = (left + 8 * column, top + 3 * row)
        var seen = "{cells[y][x]}".replace("·", ".")
        for (sign, arrow, across, down) in arrows {
          if cells[y + down].get(x + across) == arrow { seen += sign }
        }

        seen
      })
      .join(" ")
  )
  rows.join(" / ")
}

pub const home = ". cv Cv . / D> . . b< / d> . . B< / . A^ a^ ."
pub const facing_lines = ". . . . / dv Dv cv Cv / A^ a^ B^ b^ / . . . ."
pub const lines_facing_out = ". . . . / A^ a^ B^ b^ / dv Dv cv Cv / . . . ."
pub const waves = ". . . . / d^ Dv c^ Cv / A^ av B^ bv / . . . ."
pub const two_faced_lines = ". A> B> . / . c> b> . / . d< a< . / . D< C< ."

// After heads square through, everyone faces their corner.
pub const corner_box = ". . . . / D> c< C> b< / d> A< a> B< / . . . ."
