// Divides places among their candidates so that every animal adds up to one head. A place is a
// carcass, or a gap left by a missing animal.
//
// Equal parts would pay an animal that fits many carcasses for more than one, at the cost of an
// animal that fits few. So the parts start equal, and are scaled by animal and by place in turn
// until both add up (iterative proportional fitting). Animals that fit alike get the same parts.
import ./grouping

pub const parts_per_head = 1_000_000_000

// An animal's claim to a place.
pub data Stake { animal: Int, parts: Parts }
pub type Parts = Int where 1 <= it <= parts_per_head

// How far an animal may be from one head. Rounding errors are far smaller, so this can be reached.
const tolerance = 1e-9

// Nearly every load settles within this many rounds. Any later ones use Momentum.
const plain_rounds = 1_000

// The worst of 12,000 loads that were built to be slow took 59,000 rounds.
pub const max_rounds = 1_000_000

// The shares still didn't add up when the rounds ran out.
pub data Unbalanced {}

pub spec fn parts_of(stakes: [Stake], animal: Int) -> Int {
  stakes.sum(stake => if stake.animal == animal { stake.parts } else { 0 })
}

// Whether this is a billion parts. Each stake can be a part out by rounding, and there's at most
// one for each animal of the load. The tolerance is one more.
pub spec fn is_one_head(parts: Int, animal_count: Int) -> Bool {
  (parts - 1_000_000_000).abs() <= animal_count + 1
}

spec fn is_balanced(places: [List<Stake>], animal_count: Int) -> Bool {
  every stakes in places {
    stakes.size == 0 or is_one_head(stakes.sum(stake => stake.parts), animal_count)
  }
    and every animal in 0..animal_count {
      is_one_head(places.sum(stakes => parts_of(stakes, animal)), animal_count)
    }
}

// Returns a stake for each candidate of each place. A place with no candidates is passed over.
// There have to be as many others as animals, and each candidate has to be in some assignment, as
// elimination leaves them. Otherwise the scaling can't settle, and this fails with Unbalanced.
pub fn balance(
  places: [List<Int>],
  animal_count: Size,
  rounds: Size = max_rounds,
) -> List<List<Stake>> {
  require places.all(animals => animals.all(animal => 0 <= animal < animal_count))
  claim terminates
  claim if succeeds {
    result.size == places.size and is_balanced(result, animal_count)
  }

  claim if succeeds {
    every place, stakes in result { stakes.map(stake => stake.animal) == places[place] }
  }

  shares = scale_each_pool(places, animal_count, rounds)
  stakes = List.filled_by(places.size, place => {
    List.filled_by(places[place].size, at => {
      Stake { animal: places[place][at], parts: to_parts(shares[place][at]) }
    })
  })

  // Nothing is proved about the floats, so the parts that come from them are checked.
  if not adds_up(stakes, animal_count) { fail Unbalanced {} }
  stakes
}

fn adds_up(places: [List<Stake>], animal_count: Size) -> Bool {
  claim if result { is_balanced(places, animal_count) }

  var by_animal = List.filled(animal_count, 0)
  for place, stakes in places {
    invariant every animal in 0..animal_count {
      by_animal[animal] == places[..place].sum(done => parts_of(done, animal))
    }

    for at, stake in stakes {
      invariant every animal in 0..animal_count {
        by_animal[animal]
          == places[..place].sum(done => parts_of(done, animal)) + parts_of(stakes[..at], animal)
      }

      by_animal[stake.animal] += stake.parts
    }
  }

  by_animal.all(parts => (parts - parts_per_head).abs() <= animal_count + 1)
    and places.all(stakes => {
      stakes.is_empty()
        or (stakes.sum(stake => stake.parts) - parts_per_head).abs() <= animal_count + 1
    })
}

// Places that have no animal in common are scaled apart. A small pool can take thousands of times
// as many rounds as a large one, which mustn't be put through them all.
fn scale_each_pool(places: [List<Int>], animal_count: Size, rounds: Size) -> List<List<F64>> {
  proved require every animals in places {
    every animal in animals { 0 <= animal < animal_count }
  }

  var shares = List.filled(places.size, List<F64>())
  var number_in_pool = List.filled(animal_count, 0)
  for pool in grouping.find_groups(places, animal_count) {
    if pool.missing_count() != 0 { fail Unbalanced {} }
    for number, animal in pool.animals { number_in_pool[animal] = number }
    renumbered = pool.places.map(place => places[place].map(animal => number_in_pool[animal]))
    for at, scaled in scale(renumbered, rounds) { shares[pool.places[at]] = scaled }
  }

  shares
}

// Returns each candidate's share of each place, once they add up or the rounds have run out.
fn scale(places: [List<Int>], rounds: Size) -> List<List<F64>> {
  var shares = places.map(animals => List.filled(animals.size, 1.0 / F64(animals.size)))
  var momentum = Momentum { drift: List.filled(places.size, 0.0) }
  for round in 0..rounds {
    var heads = heads_by_animal(places, shares)
    if heads.all(head => (head - 1.0).abs() <= tolerance) { break }
    if round >= plain_rounds { momentum.exaggerate(edit heads) }
    for place, animals in places { rescale(edit shares[place], animals, heads) }
  }

  shares
}

fn heads_by_animal(places: [List<Int>], shares: [List<F64>]) -> List<F64> {
  var heads = List.filled(places.size, 0.0)
  for place, animals in places {
    for at, animal in animals { heads[animal] += shares[place][at] }
  }

  heads
}

// Scales one place's shares so that each animal would add up to 1, and then so that the place does.
fn rescale(edit shares: [F64], animals: [Int], heads: [F64]) {
  var total = 0.0
  for at, animal in animals {
    shares[at] /= heads[animal]
    total += shares[at]
  }

  for edit share in shares { share /= total }
}

// Where two herds are linked only by unlikely stakes, each round moves almost nothing between them,
// and 60 head can take over a minute. So while the rounds keep pushing the same way, each one
// also repeats most of the last (Nesterov's method, with restarts). The shares that it ends at are
// the same.
type Momentum {
  drift: List<F64>,  // how far over one head each animal has lately been, added up
  streak: Int = 0,   // the rounds since the direction last changed
}

fn Momentum.exaggerate(edit self, edit heads: [F64]) {
  var agreement = 0.0
  for animal, head in heads { agreement += (head - 1.0) * @drift[animal] }
  @streak = if agreement < 0.0 { 0 } else { @streak + 1 }

  kept = F64(@streak) / F64(@streak + 3)
  for animal, edit head in heads {
    @drift[animal] = kept * @drift[animal] + (head - 1.0)
    head *= (kept * @drift[animal]).exp()
  }
}

// However unlikely a candidate is, it keeps one part, so that its farm still sees the carcass.
fn to_parts(share: F64) -> Parts {
  parts = (share * F64(parts_per_head)).round().to_int(0, parts_per_head)
    else panic("a share is between 0 and 1")
  max(parts, 1)
}
