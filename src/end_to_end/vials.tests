// A plain model of the rules about the materials near a level, and studies to try it on.
import random

// A material whose means are counted in the readings' last digit, so that every tie is exact.
pub data Vial { on_old: Int?, on_new: Int?, is_marked: Bool = false }

// These are in the conclusion's order.
pub table Reason | words: Str {
  larger         | "the bias is larger than allowed"
  either         | "the bias could be either within or beyond what is allowed"
  distant        | "no pair is near enough to show agreement"
  marked         | "a nearby material has a reading beyond range"
  contradicted   | "the nearest pairs differ by more than is allowed"
}

pub fn plain_reason(vials: [Vial], level: Int, allowed: Int) -> Reason? {
  pairs = vials.filter_map(vial => some((try vial.on_old, try vial.on_new))).sorted()
  width = pairs[pairs.size - 1].0 - pairs[0].0
  distances = pairs.map(((x, _)) => (x - level).abs()).sorted()
  if 10 * distances[0] > width { return :distant }

  places = vials.filter(vial => vial.is_marked).filter_map(vial => vial.on_old else vial.on_new)
  if places.any(place => (place - level).abs() <= distances[1]) { return :marked }

  nearest = pairs.filter(((x, _)) => (x - level).abs() <= distances[1])
  for side in [1, -1] {
    if 2 * nearest.count(((x, y)) => side * (y - x) > allowed) > nearest.size {
      return :contradicted
    }
  }

  none
}

// The pairs run from `start` to 40 above it, with a gap somewhere.
pub fn draw_vials(edit rng: random.Rng, start: Int) -> List<Vial> {
  var vials = [start, start + 40].map(end => Vial { on_old: end, on_new: end })
  gap = start + rng.below(40)
  for _ in 0..50 {
    place = start - 2 + rng.below(45)
    if (place - gap).abs() < 5 { continue }
    vials.push(Vial {
      on_old: if rng.below(10) == 0 { none } else { place },
      on_new: if rng.below(10) == 0 { none } else { place + rng.below(7) - 3 },
      is_marked: rng.below(10) == 0,
    })
  }

  vials
}

// Each mean comes from two readings, one on either side of it.
pub fn rows_of(vials: [Vial], exponent: Int) -> List<Text> {
  var rows = List<Text>()
  for at, vial in vials {
    for error in [-1, 1] {
      cells = [vial.on_old, vial.on_new].map(
        mean => mean.map(each => "{each + error}e{exponent}") else ""
      )
      rows.push("{at},{cells.join(",")}\n")
    }

    if vial.is_marked {
      rows.push(if at % 2 == 0 { "{at},<1,\n" } else { "{at},,>9\n" })
    }
  }

  rows
}
