// Ways to line up two laps. An alignment is a list of *partners*: for each point of the reference
// lap, the index of the other lap's point that's at the same place on the track.
import ./grid { Grid }
import ./legacy { Legacy }

// Whether the partners go from the other lap's start to its finish without ever running backward.
pub spec fn runs_forward(partners: [Int], laps: Grid) -> Bool {
  partners.size == laps.reference.size
    and partners[0] == 0
    and partners[partners.size - 1] == laps.other.size - 1
    and every i in 0..partners.size, j in i..partners.size { partners[i] <= partners[j] }
}

// The old method, which ignores the readings and the timing lines.
pub fn by_stretching(laps: Grid) -> List<Int> {
  claim runs_forward(result, laps)

  partners = Legacy.stretch(
    laps.reference.map(point => point.distance),
    laps.other.map(point => point.distance),
  )
  if partners.size != laps.reference.size
      or partners.first() != 0
      or partners.last() != laps.other.size - 1
      or not partners.is_sorted() {
    panic("the C module's stretch doesn't run forward from start to finish")
  }

  partners
}
