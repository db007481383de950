// Divides a lap into corners and straights, by its sideways force.
import ./force

// A corner lasts for as long as the car is turning to one side. It has to reach `peak_g` and last
// `shortest_corner` meters, so that a kink or a curb doesn't count.
const peak_g = 0.5
const shortest_corner = 10.0

// A straight that's shorter than this, in meters, is part of a corner beside it.
const shortest_straight = 20.0

pub type Shape = left | right | straight

pub data Spot { distance: F64, sideways: F64? }

// `from` and `to` are indexes of spots. One section's `to` is the next one's `from`.
pub data Section { shape: Shape, from: Size, to: Size }

// Whether the sections cover all of a lap that has `size` spots, with no hole and no overlap.
pub spec fn cover(sections: [Section], size: Int) -> Bool {
  sections.size >= 1
    and sections[0].from == 0
    and sections[sections.size - 1].to == size - 1
    and (every section in sections { section.from <= section.to < size })
    and every i in 1..sections.size { sections[i - 1].to == sections[i].from }
}

pub fn divide(spots: [Spot]) -> List<Section> {
  require spots.size >= 2
  claim cover(result, spots.size)

  var sections = List<Section>(), at: Size = 0
  found = corners(spots)
  for k, corner in found {
    invariant at == if k == 0 { 0 } else { found[k - 1].to }

    if length(spots, at, corner.from) >= shortest_straight {
      sections.push(Section { shape: :straight, from: at, to: corner.from })
      sections.push(corner)
    } else if sections.last()?.shape == corner.shape {
      sections[sections.size - 1].to = corner.to
    } else {
      sections.push(Section { ..corner, from: at })
    }

    at = corner.to
  }

  finish = spots.size - 1
  if sections.is_empty() or length(spots, at, finish) >= shortest_straight {
    sections.push(Section { shape: :straight, from: at, to: finish })
  } else {
    sections[sections.size - 1].to = finish
  }

  sections
}

fn corners(spots: [Spot]) -> List<Section> {
  claim every corner in result { corner.from <= corner.to < spots.size }
  claim every i in 1..result.size { result[i - 1].to < result[i].from }

  var found = List<Section>(), from: Size = 0
  for to in 0..spots.size {
    invariant from <= to and every corner in found { corner.from <= corner.to < from }

    shape = shape_at(spots[to])
    if to + 1 < spots.size and shape_at(spots[to + 1]) == shape { continue }

    is_hard = spots[from..to + 1].any(spot => spot.sideways is some(g) and g.abs() >= peak_g)
    if is_hard and length(spots, from, to) >= shortest_corner {
      found.push(Section { shape, from, to })
    }

    from = to + 1
  }

  found
}

fn shape_at(spot: Spot) -> Shape {
  g = spot.sideways else return :straight
  if not force.is_turning(g) { :straight } else if g > 0.0 { :left } else { :right }
}

fn length(spots: [Spot], from: Size, to: Size) -> F64 { spots[to].distance - spots[from].distance }
