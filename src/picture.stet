// Paints the coverage map. It's framed by the lanes alone, with north up, so no track can change
// it.
import ./canvas { Canvas, Side, pixel_of }
import ./city { Lane }
import ./convex { Convex }
import ./coverage { Share }
import ./legend
import ./palette
import ./plane { Bounds, EastNorth, Segment, point }

// The part of the picture's shorter side that's left clear at each edge.
const margin = 0.04

// From this many pixels for a meter, a lane is wide enough for a dark edge between it and the next.
const close_up_scale = 2.0

// Places the ground in the picture, with one scale in both directions.
data View { ground_center: EastNorth, picture_center: EastNorth, scale: F64 }

fn View.fitting(lanes: [Lane], size: EastNorth) -> View {
  ground = Bounds.around(lanes.flat_map(lane => lane.rings.flat_map(ring => ring)))
  extent = ground.high - ground.low
  border = 2 * margin * min(size.east, size.north)
  View {
    ground_center: (ground.low + ground.high) / 2,
    picture_center: size / 2,
    scale: min((size.east - border) / extent.east, (size.north - border) / extent.north),
  }
}

fn View.place(self, position: EastNorth) -> EastNorth {
  offset = (position - @ground_center) * @scale
  @picture_center + point(offset.east, -offset.north)
}

// Takes a share for each lane, and returns a PPM file.
pub fn ppm(
  lanes: [Lane],
  shares: [Share],
  threshold: Share,
  width: Side,
  height: Side,
) -> List<u8> {
  require lanes.size > 0, shares.size == lanes.size

  claim canvas.is_ppm(result, width, height)

  var map = Canvas.new(width, height, pixel_of(palette.ground))
  view = View.fitting(lanes, point(F64(width), F64(height - legend.height_in(map))))

  // Where lanes share a pixel, the worst is painted last, so that it's never hidden.
  for index in List.filled_by(lanes.size, at => at).sorted_by(at => -shares[at].units) {
    paint_lane(edit map, view, lanes[index], shares[index])
  }

  legend.paint(edit map, threshold)
  map.ppm()
}

fn paint_lane(edit map: Canvas, view: View, lane: Lane, share: Share) {
  color = palette.color_of(F64(share))
  for patch in lane.patches {
    for piece in patch.pieces {
      shape = Convex.of(piece.corners.map(corner => view.place(corner))) else continue
      map.fill(shape, pixel_of(color))
    }
  }

  // From far off a lane is thinner than a pixel, and it's the outline that keeps it in sight.
  edge_color = pixel_of(if view.scale < close_up_scale { color } else { color * 0.35 })
  for ring in lane.rings {
    for index, corner in ring {
      edge = Segment { from: view.place(corner), to: view.place(ring[(index + 1) % ring.size]) }
      map.stroke(edge, 1, edge_color)
    }
  }
}
