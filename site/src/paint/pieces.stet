// The piece that's being arranged.
import browser
import math { tau }
import ../rules/design { Design }
import ../rules/piece { Piece }
import ./brush { dashes, gold, mint, night, sign, y_of }
import ./fixtures

// A faint copy of it, where this design has it.
pub fn ghost(pen: CanvasRenderingContext2D, piece: Piece, design: Design, seconds: F64) {
  pen.save()
  pen.global_alpha = 0.7
  match piece {
    :ramp => {
      fixtures.tower(pen, design.ground())
      fixtures.starting_height(pen, design.ground())
    }
    :platform => fixtures.station(pen, design.station)
    :hoop(scene) => if design.hoop(scene) is some(hoop) { fixtures.scene(pen, hoop, 0.0, seconds) }
  }

  pen.restore()
}

// The dashes round it are red where it would be refused. A hoop's leave a gap for its name.
pub fn halo(pen: CanvasRenderingContext2D, piece: Piece, design: Design) {
  place = piece.place(design)
  (x, y) = (place.x, y_of(place.height))
  pen.begin_path()
  match piece {
    :ramp => pen.round_rect(x - 68.0, y - 50.0, 124, 90, 16)
    :platform => pen.round_rect(x - 18.0, y - 76.0, 196, 116, 16)
    :hoop(_) => pen.arc(x, y, 50, 0.36 * tau, 1.14 * tau)
  }

  dashes(pen, if design.fault() is none { mint } else { "#ff6b6b" }, 4.0, 9.0, 9.0)
}

pub fn invitation(pen: CanvasRenderingContext2D, piece: Piece, design: Design) {
  place = piece.place(design)
  sign(
    pen,
    "Tap where {piece.title()} should hang",
    place.x.clamp(140.0, 1060.0),
    y_of(place.height) + 66.0,
    gold,
    night,
  )
}
