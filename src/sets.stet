// Sorts people into sets with the same job and location. Nothing is ever compared across two sets.
part proofs/sets

import ./labelings
import ./method { Method }
import ./names
import ./outcomes
import ./people { Group, Person }
import ./ranks

pub type PaySet {
  pub readonly job: Text,
  pub readonly location: Text,
  pub readonly people: List<Person>,
}
  claim @people.size > 0
  claim every person in @people { person.job == @job and person.location == @location }

// Why a set offers no comparison. Either way, every reassignment has a gap of zero.
pub type Obstacle = only(Group) | equal_pay

// Returns the sets in order of job and then location.
pub fn split(people: [Person]) -> List<PaySet> {
  // Each set has all the people of its job and location, and each person is in just one set.
  claim every set in result {
    set.people == people.filter(person => person.job == set.job and person.location == set.location)
  }

  claim every person in people {
    result.count(set => set.job == person.job and set.location == person.location) == 1
  }

  // Their order doesn't depend on how a name was spelled.
  claim every at in 1..result.size {
    (names.key(result[at - 1].job), names.key(result[at - 1].location))
      <= (names.key(result[at].job), names.key(result[at].location))
  }

  var sets = List<PaySet>()
  for (job, location), colleagues in people.group_by(person => (person.job, person.location)) {
    sets.push(PaySet { job, location, people: colleagues })
  }

  sets.sorted_by(set => (names.key(set.job), names.key(set.location)))
}

pub fn PaySet.headcount(self, group: Group) -> Int {
  @people.count(person => person.group == group)
}

pub spec fn PaySet.scores(self) -> [Int] {
  @people.map(person => ranks.score_of(person.pay, @people))
}

// Of the pairs of colleagues from different groups, this group's is paid less more often than more.
pub spec fn PaySet.ranks_lower(self, group: Group) -> Bool {
  opaque

  others = ranks.members(@people, if group == :first { :second } else { :first })
  ranks.net_pairs(ranks.members(@people, group), others) < 0
}

// The gap under the labels that its people really have.
pub spec fn PaySet.actual_gap(self) -> Int {
  opaque

  claim (result < 0) == @ranks_lower(:first), (result > 0) == @ranks_lower(:second) by {
    ranks.gap_counts_pairs(@people)
  }

  ranks.net_pairs(ranks.members(@people, :first), @people)
}

pub spec fn PaySet.offers_comparison(self) -> Bool {
  opaque

  @people.any(person => person.group == :first)
    and @people.any(person => person.group == :second)
    and any a in @people {
      any b in @people { a.pay.is_below(b.pay) }
    }
}

// The gap under each way to deal the set's own labels out again among its own people.
pub spec fn PaySet.possible_gaps(self) -> [Int] {
  labelings.gaps(@scores(), ranks.members(@people, :first).size)
}

pub spec fn PaySet.weighted_gap(self, method: Method) -> Int {
  @actual_gap() * method.weight(@people.size)
}

// Every reassignment has the same weight as the real labels.
pub spec fn PaySet.possible_weighted_gaps(self, method: Method) -> [Int] {
  outcomes.scaled(@possible_gaps(), method.weight(@people.size))
}

// The overall gap under each reassignment. Each set's labels are dealt out apart from the others'.
pub spec fn possible_gaps(all_sets: [PaySet], method: Method) -> [Int] {
  outcomes.all_sums(all_sets.map(set => set.possible_weighted_gaps(method)))
}

pub spec fn PaySet.has_obstacle(self, obstacle: Obstacle) -> Bool {
  opaque

  match obstacle {
    :only(group) => every person in @people { person.group == group }
    :equal_pay => every a in @people {
      every b in @people { not a.pay.is_below(b.pay) }
    }
  }
}

// Returns none if the set can be compared.
pub fn PaySet.obstacle(self) -> Obstacle? {
  claim (result is none) == @offers_comparison()
  claim (result is none)
    == (@headcount(:first) > 0 and @headcount(:second) > 0 and any a in @people {
      any b in @people { a.pay.is_below(b.pay) }
    })

  claim if result is some(obstacle) { @has_obstacle(obstacle) }

  // Leaving the set out never hides a gap.
  claim if result is not none {
    ranks.net_pairs(ranks.members(@people, :first), ranks.members(@people, :second)) == 0
  }

  someone = @people[0]
  if @people.all(person => person.group == someone.group) { return :only(someone.group) }
  if @people.all(person => person.pay.compare(someone.pay) == 0) {
    proof ranks.equal_pay_has_no_gap(
      someone.pay,
      ranks.members(@people, :first),
      ranks.members(@people, :second),
    )
    return :equal_pay
  }

  none
}
