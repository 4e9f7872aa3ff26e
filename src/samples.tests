// Trays for the tests of several modules.
import ./measure { Depth, Length }
import ./piece { End, Shape }
import ./tray { Place, Tray }

pub fn shale(length: Length) -> Shape {
  Shape { length, a: End { rock: "shale", angle: 30 }, b: End { rock: "shale", angle: 60 } }
}

// Each list has the lengths of one lane's pieces, which are numbered from 1.
pub fn tray_of(markers: [Depth], lanes: [List<Length>]) -> Tray {
  var tray = Tray.new()
  for depth in markers { tray.add_marker(depth) }
  for lane, lengths in lanes {
    for block, length in lengths {
      _ = tray.add_piece(shale(length))
      if lane < tray.loose_lane() {
        tray.move(Place { lane: tray.loose_lane(), block: 0 }, Place { lane, block })
      }
    }
  }

  tray
}

// Shows a tray as in "1 2'=3 | | 4", with | between lanes, = for a fit and ' for a flipped piece.
pub fn layout(tray: Tray) -> Text {
  lanes = tray.lanes.map(blocks => blocks.map(block => {
    block.pieces.map(piece => "{piece.number}{if piece.is_flipped { "'" } else { "" }}").join("=")
  }))

  lanes.map(blocks => blocks.join(" ")).join(" | ").replace("  ", " ").trim()
}
