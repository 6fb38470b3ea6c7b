// The lanes' centerlines, as one-way pieces that meet at joints.
import ./box_tree { BoxTree }
import ./plane { Bounds, EastNorth, Segment }

// Pieces are sorted from west to east within bands this many meters high, so near ones share boxes.
const band_height = 100.0

// A joint is a position of one or more lines. These are indexes into the joints.
pub data Piece { from: Size, to: Size }

// A point on the piece from joint `behind` to joint `ahead`. One that's at a joint has that joint
// as both, since it's on every line that shares it.
pub data Spot { position: EastNorth, behind: Size, ahead: Size }

// `exits` has, for each joint, the joints that a piece leads to from there.
pub type Centerlines {
  pub readonly joints: List<EastNorth>,
  pub readonly exits: List<List<Size>>,
  pieces: List<Piece>,
  boxes: BoxTree,
}

// Each line runs in its direction of travel.
pub fn Centerlines.of(lines: [List<EastNorth>]) -> Centerlines {
  // One joint leads to another only if some line has the two positions, one right after the other.
  claim result.exits.size == result.joints.size
  claim every from, onward in result.exits {
    every to in onward { is_drawn(Piece { from, to }, result.joints, lines) }
  }

  var joints = List<EastNorth>(), numbers = Map<(u64, u64), Size>(), drawn = List<Piece>()
  for line in lines {
    var previous: Size? = none
    for k, position in line {
      invariant every key, joint in numbers { joint < joints.size and key_of(joints[joint]) == key }
      invariant every piece in drawn { is_drawn(piece, joints, lines) }
      invariant if previous is some(from) {
        k > 0 and from < joints.size and key_of(joints[from]) == key_of(line[k - 1])
      }

      joint = numbers.get_or_insert(key_of(position), joints.size)
      if joint == joints.size { joints.push(position) }
      if previous is some(from) and from != joint { drawn.push(Piece { from, to: joint }) }
      previous = joint
    }
  }

  // Both ends are in the key, so that the file's order can't settle a tie between two ways.
  var pieces = drawn.sorted_by(piece => {
    (from, to) = (joints[piece.from], joints[piece.to])
    ((from.north / band_height).floor(), from.east, from.north, to.east, to.north)
  })

  pieces.dedup()

  var exits = List.filled(joints.size, List<Size>())
  for piece in pieces { exits[piece.from].push(piece.to) }
  boxes = BoxTree.of(pieces, piece => Bounds.around([joints[piece.from], joints[piece.to]]))
  Centerlines { joints, exits, pieces, boxes }
}

// Adding 0 turns -0 into 0.
fn key_of(position: EastNorth) -> (u64, u64) {
  ((position.east + 0.0).bits(), (position.north + 0.0).bits())
}

// Returns the nearest point of each piece that's within `snap` meters.
pub fn Centerlines.spots_near(self, position: EastNorth, snap: F64) -> List<Spot> {
  var spots = List<Spot>()
  area = Bounds.around([position])
  @boxes.search(
    snap,
    (box, _) => box.distance_to(area),
    (index, _) => {
      spot = @nearest_on(@pieces[index], position)
      if spot.position.distance_to(position) <= snap { spots.push(spot) }
      snap
    },
  )

  spots
}

fn Centerlines.nearest_on(self, piece: Piece, position: EastNorth) -> Spot {
  path = Segment { from: @joints[piece.from], to: @joints[piece.to] }
  nearest = path.nearest_to(position)
  Spot {
    position: nearest,
    behind: if nearest == path.to { piece.to } else { piece.from },
    ahead: if nearest == path.from { piece.from } else { piece.to },
  }
}

spec fn is_drawn(piece: Piece, joints: [EastNorth], lines: [List<EastNorth>]) -> Bool {
  piece.from < joints.size and piece.to < joints.size and any line in lines {
    any k in 1..line.size {
      key_of(line[k - 1]) == key_of(joints[piece.from])
        and key_of(line[k]) == key_of(joints[piece.to])
    }
  }
}
