// Runs the whole test: ranks each set, combines the sets, and decides whether to flag the gap.
import ./combined { Shape }
import ./fraction { Fraction }
import ./outcomes
import ./people { Person }
import ./ranks
import ./sets { Obstacle, PaySet }
import ./threshold { Threshold }

// Every gap here is in half ranks, and is negative if the first group ranks lower.
pub data Compared { set: PaySet, gap: Int }
pub data Uncompared { set: PaySet, obstacle: Obstacle }

pub type Review {
  pub readonly compared: List<Compared>,
  pub readonly uncompared: List<Uncompared>,
  pub readonly gap: Int,
  pub readonly probability: Fraction,
  pub readonly threshold: Threshold,
  pub readonly is_flagged: Bool,
}
  claim @is_flagged == not @threshold.value.is_below(@probability)
  claim @gap == @compared.sum(each => each.gap)
  claim every each in @compared { each.gap == each.set.actual_gap() }
  claim every each in @uncompared { each.set.has_obstacle(each.obstacle) }
  claim counts_reassignments(@probability, @compared.map(each => each.set), @gap)

// The numerator is the number of the sets' reassignments whose gap is at least as large as this
// one, and the denominator is the number of all their reassignments.
spec fn counts_reassignments(probability: Fraction, counted: [PaySet], gap: Int) -> Bool {
  probability.numerator.value() == outcomes.as_large(sets.possible_gaps(counted), gap)
    and probability.denominator.value() == sets.possible_gaps(counted).size
}

pub fn run(people: [Person], take threshold: Threshold) -> Review {
  claim result.threshold == threshold

  // Every set is either compared or listed with its obstacle.
  claim result.compared.map(each => each.set)
    == sets.split(people).filter(set => set.offers_comparison())
  claim result.uncompared.map(each => each.set)
    == sets.split(people).filter(set => not set.offers_comparison())

  // The probability is the exact share of all the sets' reassignments, compared or not.
  spec possible = sets.possible_gaps(sets.split(people))
  claim result.gap == sets.split(people).sum(set => set.actual_gap())
  claim result.probability.numerator.value() * possible.size
    == outcomes.as_large(possible, result.gap) * result.probability.denominator.value()

  // What really happened is never called impossible, and nobody is flagged for a gap of zero.
  claim 0 < result.probability.numerator.value() <= result.probability.denominator.value()
  claim if result.gap == 0 { not result.is_flagged }

  all_sets = sets.split(people)
  var compared = List<Compared>(), uncompared = List<Uncompared>()
  for done, set in all_sets {
    invariant compared.map(each => each.set)
      == all_sets[..done].filter(each => each.offers_comparison())
    invariant uncompared.map(each => each.set)
      == all_sets[..done].filter(each => not each.offers_comparison())

    if set.obstacle() is some(obstacle) {
      uncompared.push(Uncompared { set, obstacle })
    } else {
      compared.push(Compared { set, gap: ranks.gap(set.people) })
    }
  }

  gap = compared.sum(each => each.gap)
  probability = probability_of(compared, gap)
  proof {
    counted = compared.map(each => each.set)
    sets.actual_gap_is_possible(counted)
    outcomes.observed_is_counted(sets.possible_gaps(counted), gap)
    sets.only_comparisons_matter(all_sets, gap)
  }

  is_flagged = threshold.is_met_by(probability)
  Review { compared, uncompared, gap, probability, threshold, is_flagged }
}

fn probability_of(compared: [Compared], gap: Int) -> Fraction {
  spec counted = compared.map(each => each.set)
  claim counts_reassignments(result, counted, gap)

  shapes = compared.map(each => shape_of(each.set))
  prove every at, shape in shapes { shape.gaps() == compared[at].set.possible_gaps() }
  combined.probability(shapes, gap)
}

fn shape_of(set: PaySet) -> Shape {
  claim result.gaps() == set.possible_gaps()

  Shape {
    scores: set.people.map(person => ranks.score(person.pay, set.people)),
    labels: set.headcount(:first),
  }
}
