import ./legs { History }

fn site_text(week: Int, weeks: Int, seed: Int) -> Text {
  var rota = random.new(seed), rng = random.stream(seed, week)
  Html.join(draw(week, Layout { weeks }, 935, edit rota, edit rng)).into_text()
}

test "every week has someone laying each of the three" (weeks: layout.Weeks, pick: u32, seed: Int) {
  drawn = site_text(Int(pick) % weeks + 1, weeks, seed)
  for jobs in [bone_jobs, callus_jobs, clot_jobs] {
    expect jobs.count(job => drawn.contains("class='{job.name}'")) == 1
  }
}

test "the bone only grows, the clot only shrinks, and nothing is ever missing" {
  progress = each(1..=100)
  (before, after) = (Plan(progress - 1), Plan(progress))
  expect after.bone_rows >= before.bone_rows >= 1 and after.bricks >= before.bricks
  expect before.clot_rows >= after.clot_rows >= 1 and before.callus_rows >= 1
}

test "the works never go back across a splice, and they finish" (history: History) {
  leg = history.leg(each(9, 200))
  progress = List.filled_by(leg.weeks, index => progress_in(leg, index + 1))
  expect progress.is_sorted() and progress[0] == 0 and progress.find(100) == leg.weeks - 1
}
