import ./layout { Weeks }
import ./legs { History, injury_with, plain, splice_of, spliced }

fn all_reports(weeks: Weeks, seed: Int) -> List<Text> {
  injury = injury_with(plain(weeks), seed)
  List.filled_by(weeks, index => report(injury, index + 1))
}

test "week three is the ceiling" (seed: Int) {
  expect "{heading(3)} {all_reports(6, seed)[2]}"
    == "Week three. Patient has now seen all of the ceiling."
}

test "no report repeats within two years" {
  weeks = each(1..=104)
  expect Set.of(all_reports(weeks, each(1, 2))).size == weeks
}

test "the culprit is named" {
  expect all_reports(62, 1).has("Patient has drafted a stiff letter about ladders.")
}

test "any week of any recovery has a report" (weeks: Weeks, pick: u32, seed: Int) {
  expect report(Injury("Ann", "ladders", plain(weeks), seed), Int(pick) % weeks + 1).size > 10
}

test "no report repeats within two years, counting kept weeks" (history: History, seed: Int) {
  injury = injury_with(history.leg(each(12, 104, 400)), seed)
  var last_seen = Map<Text, Int>()
  for week in 1..=injury.leg.weeks {
    text = report(injury, week)
    if last_seen.get(text) is some(earlier) { expect week - earlier > 104 }
    last_seen[text] = week
  }
}

test "the first new week announces its extension, unless it's week three" (history: History) {
  leg = history.leg(each(9, 1_000_000_000))
  week = splice_of(leg).first_week
  expected = if week == 3 {
    "Patient has now seen all of the ceiling."
  } else {
    "Sentence extended to {leg.weeks} weeks."
  }

  expect report(injury_with(leg, 1), week).starts_with(expected)
  expect not report(injury_with(leg, 1), week + 1).contains("Sentence")
}

test "a kept announcement has its own total" {
  injury = injury_with(spliced(6, [(5, 8), (6, 12)]), 1)
  expect report(injury, 6).starts_with("Sentence extended to 8 weeks.")
  expect report(injury, 8).starts_with("Sentence extended to 12 weeks.")
}

expect heading(19) == "Week nineteen."
expect heading(40) == "Week forty."
expect heading(99) == "Week ninety-nine."
expect heading(1040) == "Week 1,040."
