// What --preview saves or refuses. test/fold.py compares its outline with the folded paper's.
import server/scenarios { read_file, run_command }
import ./commands { ann, expect_output, expect_refusal, ladders, svg_in }
import ./layout { Weeks }
import ./legs { History, injury_with, plain }
import ./main { with_tool }
import ./pieces { strip_count }

fn whole_number(text: Str) -> Int { text.to_int() else panic("{text} isn't a number") }

// The left and right of each part of a strip that a preview shows, in the order they're drawn.
fn windows(svg: Str) -> List<(Int, Int)> {
  svg.split_text("<g transform='translate(").filter_map(group => {
    (shift, some(inside)) = group.cut_text(" 0)'>") else return none
    tag = inside.cut('>').0
    ["<svg x=", x, " y=", "-170", " width=", width, ..] = tag.split('\'').list() else return none
    left = whole_number(shift) + whole_number(x)
    (left, left + whole_number(width))
  })
}

fn expect_unbroken(injury: Injury, folds: Int) {
  var reached = 0
  for (left, right) in windows(draw(injury, folds)) {
    expect left == reached
    reached = right
  }

  expect reached == foot_x(injury.leg) - injury.leg.folded_length(folds)
}

// The option.

test "a preview takes the place of the sheets, and can't fold more weeks than there are"
    with scenarios {
  impossible = each(-1, 7)
  with_tool(() => {
    expect run_command("Ann ladders 6 --preview 6").stdout.starts_with("Saved leg/preview-6.svg.")
    expect svg_in("leg/preview-6.svg").contains("leg after 6 folds")
    expect read_file("leg/sheet-1-of-4.svg") is none
    expect run_command("Ann ladders 6 --preview {impossible}").exit_code == 2
  })
}

test "says that a preview has no more folds than WEEKS" with scenarios {
  with_tool(() => {
    expect_refusal(run_command("{ann} 6 --preview 7"), "--preview must be from 0 to WEEKS")
  })
}

test "a spliced leg's preview has folds up to the last total" with scenarios {
  with_tool(() => {
    expect_refusal(run_command("{ann} 6 --extend 5:8 --preview 9"), "--preview must be from 0 to")
    expect_refusal(run_command("{ann} 6 --extend 5:8 --preview -1"), "--preview must be from 0 to")
    expect_refusal(run_command("{ann} 6 --extend 5:5206 --preview 5"), "5200")
    expect run_command("{ann} 6 --extend 5:8 --preview 0").exit_code == 0
    expect_output("{ann} 6 --extend 5:8 --preview 8", "Saved leg/preview-8.svg.\n{ladders}")
    expect svg_in("leg/preview-8.svg").contains("id='lump'")
  })
}

test "refuses a preview of more than 5200 unfolded weeks" with scenarios {
  (weeks, folds) = each((5201, 0), (1_000_000_000, 999_994_799), (1_000_000, 0))
  with_tool(() => {
    result = run_command("{ann} {weeks} --preview {folds}")
    expect_refusal(result, "--preview can show at most 5200 unfolded weeks")
  })
}

test "any preview is either saved whole or refused with its reason" (
  weeks: Weeks,
  any_folds: Int,
  from_the_end: i8,
) with scenarios {
  folds = each(any_folds, weeks - Int(from_the_end))
  with_tool(() => {
    result = run_command("Ann ladders {weeks} --preview {folds}")
    if folds < 0 or folds > weeks {
      expect_refusal(result, "--preview must be from 0 to WEEKS")
    } else if weeks - folds > 5200 {
      expect_refusal(result, "--preview can show at most 5200 unfolded weeks")
    } else {
      expect result.exit_code == 0
      svg = svg_in("leg/preview-{folds}.svg")
      expect svg.count("class='week'") >= weeks - folds
      expect svg.contains("id='sock'") and svg.count("<svg ") == svg.count("</svg>")
    }
  })
}

// The picture.

test "what shows has no gap or overlap, and is all but the folded weeks" {
  leg = Layout { weeks: each(1..20) }
  folds = each(0..=leg.weeks)
  var reached = 0
  for number in 0..strip_count(leg) {
    for span in showing(leg, folds, Strip(leg, number)) {
      expect span.from - span.shift == reached
      reached = span.to - span.shift
      for week in 1..=folds {
        expect span.to <= leg.pleat(week).start or span.from >= leg.pleat(week).mountain
      }
    }
  }

  expect reached == foot_x(leg) - leg.folded_length(folds)
}

test "the strips in view are just those with a part that shows" {
  leg = Layout { weeks: each(1..60) }
  every_strip = List.filled_by(strip_count(leg), number => Strip(leg, number))
  for folds in 0..=leg.weeks {
    expect strips_in_view(leg, folds)
      == every_strip.filter(strip => not showing(leg, folds, strip).is_empty())
  }
}

test "the lump appears only after the last fold" {
  folds = each(0..=3)
  expect draw(Injury("Ann", "ladders", plain(3), 1), folds).contains("id='lump'") == (folds == 3)
}

test "near the end of any recovery, the preview is drawn in time, from thigh to ankle" (
  weeks: layout.Weeks,
  pick: u8,
) {
  expect_unbroken(Injury("Ann", "ladders", plain(weeks), 1), max(weeks - Int(pick) % 4, 0))
}

test "a spliced leg's preview runs unbroken from thigh to ankle" (history: History, pick: u8) {
  leg = history.leg(each(9, 1_000_000_000))
  expect_unbroken(injury_with(leg, 1), max(leg.weeks - Int(pick) % 8, 0))
}
