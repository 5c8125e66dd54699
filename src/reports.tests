import ./layout { Weeks }

fn all_reports(weeks: Weeks, seed: Int) -> List<Text> {
  injury = Injury("Ann", "fell off a ladder", weeks, seed)
  List.filled_by(weeks, index => report(injury, index + 1))
}

test "week three is the ceiling" (seed: Int) {
  expect "{heading(3)} {all_reports(6, seed)[2]}"
    == "Week three. Patient has now seen all of the ceiling."
}

test "no report repeats within two years" {
  weeks = each(1..=104)
  expect Set.of(all_reports(weeks, each(1, 2))).size == weeks
}

test "the culprit is named" {
  expect all_reports(62, 1).has("Patient has drafted a stiff letter about ladders.")
}

test "any week of any recovery has a report" (weeks: Weeks, pick: u32, seed: Int) {
  expect report(Injury("Ann", "ladders", weeks, seed), Int(pick) % weeks + 1).size > 10
}

expect heading(19) == "Week nineteen."
expect heading(40) == "Week forty."
expect heading(99) == "Week ninety-nine."
expect heading(1040) == "Week 1,040."
