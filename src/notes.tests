// The label, which says whose leg a sheet belongs to. test/words.py has Chromium draw it.
import unicode
import server/scenarios { run_command }
import ./commands { ann, sheet_files, text_in }
import ./legs { plain, spliced }
import ./main { with_tool }
import ./placing { Paper }
import ./read_back { expect_label_is_clear }
import ./samples { Sample, picked_sheets, read_sheet }

const long_name = "Wilhelmina Featherstonehaugh-Cholmondeley of Ward 9"

test "every sheet has the name, the weeks and the seed in use" with scenarios {
  (arguments, count, label) = each(
    ("{ann} 6", 4, "Ann, 6 weeks, seed 503505607"),
    ("Bo slipped 1 --avoid ice --seed -7 --paper letter", 3, "Bo, 1 week, seed -7"),
    (
      "'{long_name} & <the bed by the window>' 'fell off a ladder' 52 --seed -9223372036854775808",
      16,
      "{long_name} &amp; &lt;the bed by the window&gt;, 52 weeks, seed -9223372036854775808",
    ),
  )

  with_tool(() => {
    result = run_command(arguments)
    expect result.exit_code == 0 and result.stdout.starts_with("Saved {count} sheets in leg.\n")
    for file in sheet_files("leg/", count) { expect text_in(file).contains(label) }
  })
}

test "every sheet of an extension has the original weeks and every extension" with scenarios {
  (total, count) = each((12, 2), (52, 12))
  with_tool(() => {
    expect run_command("{ann} 6 --extend 5:8 --extend 6:{total}").exit_code == 0
    for file in sheet_files("leg/extension-2-", count) {
      expect text_in(file).contains("Ann, 6 weeks, seed 503505607, extended 5:8 6:{total}")
    }
  })
}

test "after a save fails over another leg, each sheet says whose it is" with scenarios {
  with_tool(() => {
    expect run_command("{ann} 6").exit_code == 0
    scenarios.main_host().edit_disk(disk => { disk.denied = ["leg/sheet-2-of-4.svg"] })
    result = run_command("Bob 'hit by a bus' 6 --seed 7")
    expect result.exit_code == 1 and result.stdout == "" and result.stderr.contains("sheet-2")

    scenarios.main_host().edit_disk(disk => { disk.denied = [] })
    expect text_in("leg/sheet-1-of-4.svg").contains("Bob, 6 weeks, seed 7")
    for file in sheet_files("leg/", 4)[1..] {
      expect text_in(file).contains("Ann, 6 weeks, seed 503505607")
    }
  })
}

test "any one sheet gives its leg's name, weeks and seed, in a clear space" (
  sample: Sample,
  words: Text,
  times: u8,
) {
  name = "A" + words.repeat(Int(times))
  injury = Injury(name, "ladders", plain(sample.weeks), sample.seed)
  written: Html = "{unicode.words(name).join(" ")}"
  details = ", {sample.weeks} week{if sample.weeks > 1 { "s" } else { "" }}, seed {sample.seed}"
  for number in picked_sheets(sample.injury(), sample.pick) {
    page = read_sheet(injury, sample.paper, number)
    row = page.label()
    expect row.map(part => part.text).join("") == written.xml() + details
    expect_label_is_clear(page)

    // "1 to go." is printed at size 24.
    expect row.any(part => part.text.ends_with(details) and part.number("font-size") >= 24.0)
  }
}

test "the longest label has every extension, in the seed's size, in a clear space" {
  (a, b, c, d) = (999_999_997, 999_999_998, 999_999_999, 1_000_000_000)
  leg = spliced(a - 1, [(a - 2, a), (a - 1, b), (a, c), (b, d)])
  name = each("Ann", "W".repeat(300))
  injury = Injury(name, "fell off a ladder", leg, Int.min_value())
  page = read_sheet(injury, each(Paper.all), each(1, 2))
  row = page.label()
  expect row.map(part => part.text) == [
    name,
    ", {a - 1} weeks, seed {Int.min_value()}, extended {a - 2}:{a} {a - 1}:{b} {a}:{c} {b}:{d}",
  ]

  expect row[1].number("font-size") == 28.0
  expect_label_is_clear(page)
}
