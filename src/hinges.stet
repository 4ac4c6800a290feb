// Which panels are hinged together, and which changes to that are allowed.
import ./cube { Panel, meet }

// Two different panels, with the lower number first.
pub data Pair { low: Panel, high: Panel } where low.number < high.number

pub Pair is Shown {
  fn text(self) -> Text { "{@low.number}-{@high.number}" }
}

pub const all_pairs: List<Pair> = Panel.all.flat_map(low => {
  Panel.all.filter_map(high => if low.number < high.number { Pair { low, high } } else { none })
})

// Five of the cube's twelve edges are hinges, and the other seven open when it unfolds.
pub type Hinges { pub readonly pairs: [Pair; 5] }
  claim folds_into_cube(@pairs)

pub type Fault = not_hinged | already_hinged | opposite_panels | falls_apart

// Every hinge lies along an edge of the cube, and the body is in one piece.
pub spec fn folds_into_cube(pairs: [Pair]) -> Bool {
  (every pair in pairs { pair.low.number + pair.high.number != 7 }) and is_connected(pairs)
}

// However the panels are sorted into groups, if no hinge joins two groups then there's just one.
spec fn is_connected(pairs: [Pair]) -> Bool {
  every groups: [Int; 6] {
    if stay_within(pairs, groups) { is_one_group(groups) }
  }
}

pub spec fn stay_within(pairs: [Pair], groups: [Int; 6]) -> Bool {
  every pair in pairs { groups[Int(pair.low)] == groups[Int(pair.high)] }
}

spec fn is_one_group(groups: [Int; 6]) -> Bool {
  every i in 0..6 { groups[i] == groups[0] }
}

fn is_one_piece(pairs: [Pair; 5]) -> Bool {
  claim result == is_connected(pairs)

  // Each panel starts as a piece of its own, and each hinge merges two pieces.
  var pieces = [0, 1, 2, 3, 4, 5]
  for at, pair in pairs {
    invariant stay_within(pairs[..at], pieces)
    invariant every groups: [Int; 6] {
      if stay_within(pairs, groups) {
        every i in 0..6 {
          every j in 0..6 {
            if pieces[i] == pieces[j] { groups[i] == groups[j] }
          }
        }
      }
    }

    kept = pieces[Int(pair.low)]
    merged = pieces[Int(pair.high)]
    for edit piece in pieces {
      if piece == merged { piece = kept }
    }
  }

  pieces.all(piece => piece == pieces[0])
}

// Returns why these hinges don't make a cube, or none if they do.
fn fault_in(pairs: [Pair; 5]) -> Fault? {
  claim (result is none) == folds_into_cube(pairs)

  if not pairs.all(pair => meet(pair.low, pair.high)) { return :opposite_panels }
  if not is_one_piece(pairs) { return :falls_apart }
  none
}

pub fn Hinges.of(pairs: [Pair; 5]) -> Hinges {
  claim succeeds == folds_into_cube(pairs)
  claim if succeeds { result.pairs == pairs }

  if fault_in(pairs) is some(fault) { fail fault }
  Hinges { pairs }
}

// The familiar cross, with panel six where its arms meet and panel one at its far end.
pub fn Hinges.cross() -> Hinges {
  Hinges.of([
    Pair { low: :one, high: :two },
    Pair { low: :two, high: :six },
    Pair { low: :three, high: :six },
    Pair { low: :four, high: :six },
    Pair { low: :five, high: :six },
  ]) catch _ {
    panic("a cross folds into a cube")
  }
}

pub fn Hinges.joins(self, a: Panel, b: Panel) -> Bool {
  claim result == any pair in @pairs {
    pair.low.number == min(a.number, b.number) and pair.high.number == max(a.number, b.number)
  }

  @pairs.any(pair => (pair.low, pair.high) == (a, b) or (pair.low, pair.high) == (b, a))
}

// Returns the hinges after one is cut and another is taped on.
pub fn Hinges.moved(self, cut: Pair, taped: Pair) -> Hinges {
  claim succeeds
    == (@pairs.has(cut) and not @pairs.has(taped) and folds_into_cube(swapped(@pairs, cut, taped)))
  claim if succeeds { result.pairs == swapped(@pairs, cut, taped) }

  at = @pairs.find(cut) else fail Fault.not_hinged
  if @pairs.has(taped) { fail Fault.already_hinged }
  var pairs = @pairs
  pairs[at] = taped
  Hinges.of(pairs)
}

// The same hinges, but with `taped` in place of `cut`.
pub spec fn swapped(pairs: [Pair], cut: Pair, taped: Pair) -> [Pair] {
  at = pairs.find(cut) else return pairs
  pairs[..at] + [taped] + pairs[at + 1..]
}
