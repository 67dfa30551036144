// Runs the whole test: ranks each set, combines the sets, and decides whether to flag the gap.
import ./combined { Shape }
import ./fraction { Fraction }
import ./people { Person }
import ./ranks
import ./sets { Obstacle, PaySet }
import ./threshold { Threshold }

// Every gap here is in half ranks, and is negative if the first group ranks lower.
pub data Compared { set: PaySet, gap: Int }
pub data Uncompared { set: PaySet, obstacle: Obstacle }

pub type Review {
  pub readonly compared: List<Compared>,
  pub readonly uncompared: List<Uncompared>,
  pub readonly gap: Int,
  pub readonly probability: Fraction,
  pub readonly threshold: Threshold,
  pub readonly is_flagged: Bool,
}
  claim @is_flagged == not @threshold.value.is_below(@probability)
  claim @gap == @compared.sum(each => each.gap)
  claim every each in @compared { each.gap == ranks.gap(each.set.people) }

pub fn run(people: [Person], take threshold: Threshold) -> Review {
  claim result.threshold == threshold

  // Every set is either compared or listed with its obstacle.
  claim result.compared.map(each => each.set)
    == sets.split(people).filter(set => set.obstacle() is none)
  claim result.uncompared.map(each => each.set)
    == sets.split(people).filter(set => set.obstacle() is not none)

  var compared = List<Compared>(), uncompared = List<Uncompared>()
  for set in sets.split(people) {
    if set.obstacle() is some(obstacle) {
      uncompared.push(Uncompared { set, obstacle })
    } else {
      compared.push(Compared { set, gap: ranks.gap(set.people) })
    }
  }

  gap = compared.sum(each => each.gap)
  probability = combined.probability(compared.map(each => shape_of(each.set)), gap)
  is_flagged = threshold.is_met_by(probability)
  Review { compared, uncompared, gap, probability, threshold, is_flagged }
}

fn shape_of(set: PaySet) -> Shape {
  claim result.gaps() == set.possible_gaps()

  Shape {
    scores: set.people.map(person => ranks.score(person.pay, set.people)),
    labels: set.headcount(:first),
  }
}
