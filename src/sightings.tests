// Made-up sightings, for the tests of the sheet.
import random
import ./crossing { Crossing }
import ./earth { Polar }
import ./grid { Spot }
import ./peaks { Peak }
import ./survey { Sighting }
import ./verdict { Sightline }

// A wall 10 m from the eye hides a peak, or makes it too close to call if that is its own hilltop.
pub type Kind = visible | too_close | hidden

pub fn sighting(
  name: Str,
  bearing: F64,
  height: F64 = 1000.0,
  distance: F64 = 5000.0,
  angle: F64 = 2.0,
  kind: Kind = :visible,
  is_blank: Bool = false,
  is_here: Bool = false,
) -> Sighting {
  var line = Sightline(Polar { bearing, distance, angle }, kind != :too_close)
  if kind == :hidden {
    spot = Spot { row: 0.0, column: 0.0 }
    line.meet(Crossing { bearing: F64(F32(bearing)), distance: 10.0, angle: 89.0, spot }, 5.0)
  }

  // The grid's height is there either way, but should only count if the list's is blank.
  peak = Peak { name, latitude: 0.0, longitude: 0.0, height: if is_blank { none } else { height } }
  Sighting {
    peak,
    under: if is_blank { height } else { 1500.0 },
    line,
    is_here: is_here and kind == :visible,
  }
}

pub fn any_facing(edit rng: random.Rng) -> F64 {
  [0.0, 180.0, 360.0, rng.float() * 360.0][rng.below(4)]
}

pub fn any_span(edit rng: random.Rng) -> F64 {
  [1.0, 2.0, 60.0, 61.0, 360.0, 1.0 + rng.float() * 359.0][rng.below(6)]
}

// Returns peaks of every kind, with many ties, in a crowd that may be on one bearing. Each name
// starts with its index, as in "<7>".
pub fn any_crowd(edit rng: random.Rng, facing: F64, endings: [Text] = [""]) -> List<Sighting> {
  middle = facing + [0.3, 29.9, rng.float() * 360.0][rng.below(3)]
  (spread, steepness) = ([0.0, 0.5, 20.0, 360.0][rng.below(4)], [0.0, 3.0, 170.0][rng.below(3)])
  List.filled_by(rng.below(300), i => {
    sighting(
      "<{i}>{endings[rng.below(endings.size)]}",
      (middle + spread * (rng.float() - 0.5)).floor_mod(360.0),
      height: [-12_000.0, 700.0, 12_000.0 * rng.float()][rng.below(3)],
      distance: [51.0, 200.0, 201.0, 9000.0, 9000.0, 1_000_000.0][rng.below(6)],
      angle: steepness * (rng.float() - 0.5),
      kind: [Kind.visible, :visible, :visible, :too_close, :hidden][rng.below(5)],
      is_blank: rng.below(3) == 0,
      is_here: rng.below(5) == 0,
    )
  })
}
