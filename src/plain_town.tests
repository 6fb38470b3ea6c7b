// A slow model of the centerlines, from README.md's words. It tries every path.
import random
import ./centerlines { Centerlines, Spot }
import ./plane { EastNorth, Segment, point }

pub data Town { pieces: List<Segment> }

// Nine corners, about 40 m apart, with one-way pieces between some of the neighbors. The diagonals
// cross without joining, and the corners are uneven, so that no two lengths are tied.
pub fn Town.drawn_by(edit rng: random.Rng) -> Town {
  corners = List.filled_by(9, at => {
    point(F64(at % 3) * 40 + rng.float() * 20, F64(at / 3) * 40 + rng.float() * 20)
  })

  density = 0.2 + rng.float() * 0.5
  var pieces = List<Segment>()
  for a in 0..9 {
    for b in 0..9 {
      steps = ((a % 3 - b % 3).abs(), (a / 3 - b / 3).abs())
      chance = if steps == (1, 1) { density / 2 } else { density }
      if max(steps.0, steps.1) == 1 and rng.float() < chance {
        pieces.push(Segment { from: corners[a], to: corners[b] })
      }
    }
  }

  Town { pieces }
}

pub fn anywhere(edit rng: random.Rng) -> EastNorth { point(rng.float(), rng.float()) * 100 }

pub fn Town.centerlines(self) -> Centerlines {
  Centerlines.of(@pieces.map(piece => List.filled_by(2, end => [piece.from, piece.to][end])))
}

pub data PlainSpot { piece: Segment, position: EastNorth }

pub fn Town.spots_near(self, position: EastNorth, snap: F64) -> List<PlainSpot> {
  @pieces
    .filter(piece => piece.distance_to(position) <= snap)
    .map(piece => PlainSpot { piece, position: piece.nearest_to(position) })
}

pub fn plain(spot: Spot, lines: Centerlines) -> PlainSpot {
  piece = Segment { from: lines.joints[spot.behind], to: lines.joints[spot.ahead] }
  PlainSpot { piece, position: spot.position }
}

pub fn length_of(moves: [Segment]) -> F64 { moves.sum(move => move.offset().length()) }

// Each path from one spot to the other that passes no corner twice, shortest first.
pub fn Town.paths(self, from: PlainSpot, to: PlainSpot) -> List<List<Segment>> {
  var found = List<List<Segment>>()
  start = from.piece.from
  if from.piece == to.piece and start.distance_to(from.position) <= start.distance_to(to.position) {
    found.push([Segment { from: from.position, to: to.position }])
  }

  first = if from.position == from.piece.from { from.position } else { from.piece.to }
  last = if to.position == to.piece.to { to.position } else { to.piece.from }
  var waiting: List<List<Segment>> = [[Segment { from: from.position, to: first }]]
  while waiting.pop() is some(moves) {
    here = moves[moves.size - 1].to
    if here == last {
      found.push(moves + [Segment { from: here, to: to.position }])
    }

    for piece in @pieces {
      if piece.from == here and moves.all(move => move.to != piece.to) {
        waiting.push(moves + [piece])
      }
    }
  }

  found.map(moves => moves.filter(move => move.from != move.to)).sorted_by(each => length_of(each))
}

// Whether another of the paths avoids this move of the first, and is at most a fifth longer.
pub fn is_in_doubt(move: Segment, paths: [List<Segment>]) -> Bool {
  paths.any(other => not other.has(move) and length_of(other) <= 1.2 * length_of(paths[0]))
}
