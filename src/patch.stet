// A few of a lane's pieces that are close together, so that a truck can be ruled out for them all
// at once.
import ./convex { Convex }
import ./plane { Bounds, EastNorth }

const most_pieces = 32

pub type Patch { pub readonly pieces: List<Convex>, pub readonly bounds: Bounds }

// The pieces stay in their order, since those that follow each other are close together.
pub fn patches_of(pieces: [Convex]) -> List<Patch> {
  pieces.chunks(most_pieces).map(chunk => Patch {
    pieces: chunk,
    bounds: Bounds.around_all(chunk.map(piece => piece.bounds)),
  })
}

pub fn Patch.moved(self, offset: EastNorth) -> Patch {
  Patch { pieces: @pieces.map(piece => piece.moved(offset)), bounds: @bounds.moved(offset) }
}
