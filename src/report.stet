// Writes a review for people to read. It describes ranks, and never says why they differ.
import unicode
import ./method { MaxSet, Method, weight_scale }
import ./numbers
import ./people { Group }
import ./review { Compared, Review, SetAside }
import ./roster { Roster }
import ./sets { PaySet }

// Longer counts would fill the screen, so they're only printed on request.
const max_count_digits = 30

const caution = """
  The probability is how often a gap this large would arise if labels were dealt at random within
  each set. It doesn't show what caused a gap or how much money is involved, and a result that
  isn't flagged doesn't show that pay is equal.

  """

pub type Top = Int where it >= 1
pub data Detail { top: Top, all_digits: Bool }

// A column of numbers in a table of contributors.
type Figure = rank_sum | expected | gap | weight | weighted_gap

// All that differs between a report with weights and one without.
data Wording { weights_rule: Text?, rank_sum_name: Text, gap_name: Text, figures: List<Figure> }

fn wording_for(method: Method) -> Wording {
  figures: List<Figure> = [:rank_sum, :expected, :gap]
  if not method.is_weighted {
    return Wording { weights_rule: none, rank_sum_name: "rank sum", gap_name: "gap", figures }
  }

  Wording {
    weights_rule: "{weight_scale} / (people in the set + 1), rounded, and at least 1",
    rank_sum_name: "weighted rank sum",
    gap_name: "weighted gap",
    figures: figures + [:weight, :weighted_gap],
  }
}

pub fn write(roster: Roster, review: Review, detail: Detail) -> Text {
  // The overall gap is the one that's put in words, and each table is headed by the right group.
  claim before gap_sentence(named, gap, _) { named.labels == roster.labels and gap == review.gap }
  claim before contributor_table(named, ranked, group, _, _) {
    named.labels == roster.labels and every each in ranked { each.set.ranks_lower(group) }
  }

  // A table is given all of that group's sets, so that none that contributes more is passed over.
  claim before contributor_table(_, ranked, group, top, _) {
    ranked == contributors(review.compared, group) and top == detail.top
  }

  // If any sets were set aside, there's a table of them all.
  claim review.set_aside.is_empty() or set_aside_table(set_aside: review.set_aside) returned _

  wording = wording_for(review.method)
  var sections: List<Text> = [summary(roster, review, detail, wording)]

  // Gaps in opposite directions cancel in the total, so both are shown, the larger side first.
  leading = lower_group(review.gap) else Group.first
  for group in [leading, leading.other()] {
    ranked = contributors(review.compared, group)
    if not ranked.is_empty() {
      sections.push(contributor_table(roster, ranked, group, detail.top, wording))
    }
  }

  if review.method.max_set is some(max_set) and not review.set_aside.is_empty() {
    sections.push(set_aside_table(roster, review.set_aside, max_set))
  }

  if not review.uncompared.is_empty() { sections.push(uncompared_table(roster, review)) }
  if not review.compared.is_empty() { sections.push(caution) }
  sections.join("\n")
}

fn lower_group(gap: Int) -> Group? {
  claim (result == some(Group.first)) == (gap < 0)
  claim (result == some(Group.second)) == (gap > 0)

  if gap < 0 { :first } else if gap > 0 { :second } else { none }
}

// Returns the sets in which the group ranks lower, with the largest weighted gap first.
fn contributors(compared: [Compared], group: Group) -> List<Compared> {
  claim is_permutation(result, compared.filter(each => lower_group(each.gap) == some(group)))
  claim every at in 1..result.size {
    result[at - 1].weighted_gap().abs() >= result[at].weighted_gap().abs()
  }

  compared
    .filter(each => lower_group(each.gap) == some(group))
    .sorted_by(each => -each.weighted_gap().abs())
}

fn summary(roster: Roster, review: Review, detail: Detail, wording: Wording) -> Text {
  compared_people = review.compared.sum(each => each.set.people.size)
  uncompared_people = review.uncompared.sum(each => each.set.people.size)
  var rows: List<List<Text>> = [
    ["Compared", sets_and_people(review.compared.size, compared_people)],
    ["No comparison", sets_and_people(review.uncompared.size, uncompared_people)],
  ]
  if review.method.max_set is not none {
    set_aside_people = review.set_aside.sum(each => each.set.people.size)
    rows.push(["Set aside", sets_and_people(review.set_aside.size, set_aside_people)])
  }

  if not review.compared.is_empty() {
    if wording.weights_rule is some(rule) { rows.push(["Weights", rule]) }
    rows.push(["Gap", gap_sentence(roster, review.gap, wording)])
    rows.push(["Reassignments", counts_sentence(review, detail)])
    rows.push(["Probability", numbers.probability(review.probability)])
  }

  rows.push(["Threshold", "{review.threshold}"])
  rows.push(["Result", verdict(review)])
  unicode.format_table(rows, [])
}

fn sets_and_people(set_count: Int, headcount: Int) -> Text {
  "{set_count.with_noun("set", "sets")}, {headcount.with_noun("person", "people")}"
}

fn gap_sentence(roster: Roster, gap: Int, wording: Wording) -> Text {
  claim if gap < 0 {
    result.starts_with("{roster.label(:first)} ranks lower overall, ")
  }

  claim if gap > 0 {
    result.starts_with("{roster.label(:second)} ranks lower overall, ")
  }

  claim if gap == 0 { result == "neither group ranks lower overall" }

  group = lower_group(gap) else return "neither group ranks lower overall"
  "{roster.label(group)} ranks lower overall, with a {wording.rank_sum_name} {numbers.ranks(gap.abs())} below what's expected"
}

fn counts_sentence(review: Review, detail: Detail) -> Text {
  total = review.probability.denominator.decimal()
  if total.size > max_count_digits and not detail.all_digits {
    return "counted exactly, to {total.size} digits, which --all-digits prints"
  }

  "{review.probability.numerator} of {total} give a gap at least as large, in either direction"
}

fn verdict(review: Review) -> Str {
  claim (result == flagged) == review.is_flagged

  if review.is_flagged { return flagged }
  if not review.compared.is_empty() {
    return "Not flagged: the exact probability is above the threshold"
  }

  if review.set_aside.is_empty() { return "Not flagged: no set offers a comparison" }
  "Not flagged: every set that offers a comparison was set aside"
}

const flagged = "Flagged: the exact probability is at or below the threshold"

// Every table of sets begins with the same four columns.
const set_alignments: List<unicode.Align> = [:left, :left, :right, :right]

fn set_headings(roster: Roster) -> List<Text> {
  ["Job", "Location", roster.label(:first), roster.label(:second)]
}

fn set_cells(set: PaySet) -> List<Text> {
  [set.job, set.location, "{set.headcount(:first)}", "{set.headcount(:second)}"]
}

// Returns a name as a table's cell would show it, with nothing that could act on a terminal.
fn printable(name: Str) -> Text { unicode.format_table([[name]], []).trim_end() }

fn Figure.heading(self, label: Str) -> Text {
  match self {
    :rank_sum => "{label} rank sum"
    :expected => "Expected"
    :gap => "Gap"
    :weight => "Weight"
    :weighted_gap => "Weighted gap"
  }
}

fn Figure.cell(self, compared: Compared, group: Group) -> Text {
  match self {
    :rank_sum => numbers.ranks(compared.rank_sum(group))
    :expected => numbers.ranks(compared.expected_rank_sum(group))
    :gap => numbers.ranks(compared.gap.abs())
    :weight => "{compared.weight}"
    :weighted_gap => numbers.ranks(compared.weighted_gap().abs())
  }
}

fn contributor_table(
  roster: Roster,
  ranked: [Compared],
  group: Group,
  top: Top,
  wording: Wording,
) -> Text {
  claim result.starts_with("Sets where {printable(roster.label(group))} ranks lower, ")

  label = printable(roster.label(group))
  figures = wording.figures
  var rows: List<List<Text>> = [set_headings(roster) + figures.map(figure => figure.heading(label))]
  for each in ranked[..min(top, ranked.size)] {
    rows.push(set_cells(each.set) + figures.map(figure => figure.cell(each, group)))
  }

  var text = "Sets where {label} ranks lower, largest contribution first\n"
  text.add(unicode.format_table(rows, set_alignments + figures.map(_ => unicode.Align.right)))
  if ranked.size > top {
    rest = numbers.ranks(ranked[top..].sum(each => each.weighted_gap().abs()))
    text.add("and {ranked.size - top} more, with a total {wording.gap_name} of {rest}\n")
  }

  text
}

fn set_aside_table(roster: Roster, set_aside: [SetAside], max_set: MaxSet) -> Text {
  var rows: List<List<Text>> = [set_headings(roster) + ["Gap", "Ranks lower"]]
  for each in set_aside {
    rows.push(set_cells(each.set) + [numbers.ranks(each.gap.abs()), lower_label(roster, each)])
  }

  cells = unicode.format_table(rows, set_alignments + [:right, :left])
  "Sets of more than {max_set} people, set aside and not tested\n{cells}"
}

fn lower_label(roster: Roster, aside: SetAside) -> Text {
  claim every group: Group {
    if aside.set.ranks_lower(group) { result == roster.label(group) }
  }

  claim if aside.set.actual_gap() == 0 { result == "neither" }

  group = lower_group(aside.gap) else return "neither"
  roster.label(group)
}

fn uncompared_table(roster: Roster, review: Review) -> Text {
  var rows: List<List<Text>> = [set_headings(roster) + ["Reason"]]
  for each in review.uncompared {
    reason: Text = match each.obstacle {
      :only(group) => "everyone is in group {roster.label(group)}"
      :equal_pay => "everyone has the same pay"
    }

    rows.push(set_cells(each.set) + [reason])
  }

  cells = unicode.format_table(rows, set_alignments + [:left])
  "Sets that offer no comparison\n{cells}"
}
