// What the terminal's picture and the sheet's have in common.
import ./layers { Crest }

// How many degrees of the horizon are drawn.
pub type Span = F64 where 1.0 <= it <= 360.0, "must be from 1 to 360"

// Returns the bearing at which a span starts. It may be under 0.
pub fn left_end(facing: F64, span: Span) -> F64 { facing - span / 2.0 }

const max_piece_degrees = 60.0

// Returns the fewest equal strips or pages that a span can be cut into.
pub fn fewest_pieces(span: Span) -> Int {
  (span / max_piece_degrees).ceil().to_int() else panic("a span is at most 360")
}

// Distant mountains are only a degree or two high, so heights are stretched, by up to this much.
pub const max_stretch = 5.0

// Returns the angle of the farthest ridge on each ray that has one.
pub fn skyline_angles(ridges: [List<Crest>]) -> List<F64> {
  ridges.filter_map(crests => crests.last().map(crest => F64(crest.angle)))
}
