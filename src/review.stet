// Runs the whole test: ranks each set, combines the sets, and decides whether to flag the gap.
import ./combined { Shape }
import ./fraction { Fraction }
import ./labelings
import ./method { Method }
import ./outcomes
import ./people { Group }
import ./ranks
import ./sets { Obstacle, PaySet }
import ./threshold { Threshold }

// Every gap here is in half ranks, and is negative if the first group ranks lower.
pub type Compared { pub readonly set: PaySet, pub readonly gap: Int, pub readonly weight: Int }
  claim @gap == @set.actual_gap(), @weight >= 1

pub fn Compared.weighted_gap(self) -> Int {
  // A weight never changes which group ranks lower in a set.
  claim (result < 0) == @set.ranks_lower(:first), (result > 0) == @set.ranks_lower(:second)

  @gap * @weight
}

// The group's rank sum in half ranks, on average over all the set's reassignments.
pub fn Compared.expected_rank_sum(self, group: Group) -> Int {
  @set.headcount(group) * (@set.people.size + 1)
}

// The group's rank sum in half ranks, under the real labels.
pub fn Compared.rank_sum(self, group: Group) -> Int {
  @expected_rank_sum(group) + if group == :first { @gap } else { -@gap }
}

pub data Uncompared { set: PaySet, obstacle: Obstacle }

pub type SetAside { pub readonly set: PaySet, pub readonly gap: Int }
  claim @gap == @set.actual_gap()

pub type Review {
  pub readonly method: Method,
  pub readonly compared: List<Compared>,
  pub readonly set_aside: List<SetAside>,
  pub readonly uncompared: List<Uncompared>,
  pub readonly gap: Int,
  pub readonly probability: Fraction,
  pub readonly threshold: Threshold,
  pub readonly is_flagged: Bool,
}
  claim @is_flagged == not @threshold.value.is_below(@probability)
  claim @gap == @compared.sum(each => each.gap * each.weight)
  claim every each in @compared { each.weight == @method.weight(each.set.people.size) }
  claim @set_aside.is_empty() or @method.max_set is not none
  claim every each in @uncompared { each.set.has_obstacle(each.obstacle) }
  claim counts_reassignments(@probability, @compared.map(each => each.set), @method, @gap)

// The numerator is the number of the sets' reassignments whose gap is at least as large as this
// one, and the denominator is the number of all their reassignments.
spec fn counts_reassignments(
  probability: Fraction,
  counted: [PaySet],
  method: Method,
  gap: Int,
) -> Bool {
  probability.numerator.value() == outcomes.as_large(sets.possible_gaps(counted, method), gap)
    and probability.denominator.value() == sets.possible_gaps(counted, method).size
}

spec fn is_set_aside(set: PaySet, method: Method) -> Bool {
  set.offers_comparison() and method.max_set is some(limit) and set.people.size > limit
}

spec fn is_compared(set: PaySet, method: Method) -> Bool {
  set.offers_comparison() and not is_set_aside(set, method)
}

// No set gets more or less of a say because of its labels or its pay, which would bias the test.
pub proof fn only_size_decides(a: PaySet, b: PaySet, method: Method) {
  require a.offers_comparison(), b.offers_comparison(), a.people.size == b.people.size

  claim is_set_aside(a, method) == is_set_aside(b, method)
  claim a.weighted_gap(method) * b.actual_gap() == b.weighted_gap(method) * a.actual_gap()
}

// This takes the sets, so that the caller's aren't kept in memory during the count.
pub fn run(take all_sets: List<PaySet>, take threshold: Threshold, method: Method) -> Review {
  claim result.threshold == threshold, result.method == method

  // Every set is compared, set aside or listed with its obstacle, and only one of those.
  claim result.compared.map(each => each.set)
    == (old all_sets).filter(set => is_compared(set, method))
  claim result.set_aside.map(each => each.set)
    == (old all_sets).filter(set => is_set_aside(set, method))
  claim result.uncompared.map(each => each.set)
    == (old all_sets).filter(set => not set.offers_comparison())

  // The probability is the same exact share if the sets that offer no comparison are counted too.
  spec kept = (old all_sets).filter(set => not is_set_aside(set, method))
  spec possible = sets.possible_gaps(kept, method)
  claim result.gap == kept.sum(set => set.weighted_gap(method))
  claim result.probability.numerator.value() * possible.size
    == outcomes.as_large(possible, result.gap) * result.probability.denominator.value()

  // What really happened is never called impossible, and nobody is flagged for a gap of zero.
  claim 0 < result.probability.numerator.value() <= result.probability.denominator.value()
  claim if result.gap == 0 { not result.is_flagged }

  var compared = List<Compared>(), set_aside = List<SetAside>(), uncompared = List<Uncompared>()
  for done, set in all_sets {
    invariant compared.map(each => each.set)
      == all_sets[..done].filter(each => is_compared(each, method))
    invariant set_aside.map(each => each.set)
      == all_sets[..done].filter(each => is_set_aside(each, method))
    invariant uncompared.map(each => each.set)
      == all_sets[..done].filter(each => not each.offers_comparison())
    invariant every each in compared { each.weight == method.weight(each.set.people.size) }

    if set.obstacle() is some(obstacle) {
      uncompared.push(Uncompared { set, obstacle })
    } else if method.is_too_large(set.people.size) {
      set_aside.push(SetAside { set, gap: ranks.gap(set.people) })
    } else {
      weight = method.weight(set.people.size)
      compared.push(Compared { set, gap: ranks.gap(set.people), weight })
    }
  }

  gap = compared.sum(each => each.weighted_gap())
  probability = probability_of(compared, method, gap)
  proof {
    counted = compared.map(each => each.set)
    prove every each in compared { each.weight == method.weight(each.set.people.size) }
    prove every each in compared { each.gap * each.weight == each.set.weighted_gap(method) }
    prove gap == compared.sum(each => each.gap * each.weight)
    prove gap == counted.sum(set => set.weighted_gap(method))
    prove counted == kept.filter(set => set.offers_comparison())
    sets.actual_gap_is_possible(method, counted)
    outcomes.observed_is_counted(sets.possible_gaps(counted, method), gap)
    sets.only_comparisons_matter(method, kept, gap)
  }

  is_flagged = threshold.is_met_by(probability)
  Review { method, compared, set_aside, uncompared, gap, probability, threshold, is_flagged }
}

fn probability_of(compared: [Compared], method: Method, gap: Int) -> Fraction {
  spec counted = compared.map(each => each.set)
  claim counts_reassignments(result, counted, method, gap)

  shapes = compared.map(each => shape_of(each.set, method))
  prove every at, shape in shapes {
    shape.gaps() == compared[at].set.possible_weighted_gaps(method)
  }

  combined.probability(shapes, gap)
}

// A gap is a sum of scores, so weighting the scores weights the gap of every reassignment.
fn shape_of(set: PaySet, method: Method) -> Shape {
  claim result.gaps() == set.possible_weighted_gaps(method)

  weight = method.weight(set.people.size)
  scores = ranks.scores(set.people).map(score => score * weight)
  proof {
    prove scores == outcomes.scaled(set.scores(), weight)
    labelings.gaps_scale_with_scores(set.scores(), set.headcount(:first), weight)
  }

  Shape { scores, first_headcount: set.headcount(:first) }
}
