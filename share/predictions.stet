// A predicted print and its checks, as the server sends them and the page shows them.
import ./measures { Foot }
import ./places

pub type Verdict = look_here | nothing_there

pub data ListedCheck {
  key id: Text,
  at: Int,
  foot: Foot,
  verdict: Verdict,
  note: Text,
  made_at: Moment,
}

// A predicted print, with the scientist's latest check of it if there has been one. It also has
// `earlier` ones if it has moved to overlap more than one place that was checked.
pub data Spot { key at: Int, foot: Foot, checked: ListedCheck?, earlier: List<ListedCheck> }

// The prediction of this foot that overlaps a place. Each new report can move a prediction a
// little, so this is how one is found again.
pub fn spot_at(spots: [Spot], foot: Foot, at: Int, print_length: Int) -> read Spot? {
  claim match result {
    some(spot) => spots.has(spot) and spot.foot == foot and (spot.at - at).abs() < print_length
    none => every spot in spots { spot.foot != foot or (spot.at - at).abs() >= print_length }
  }

  spots.first_where(spot => spot.foot == foot and places.overlap(spot.at, at, print_length))
}
