import ./pose { Pose }
import ./samples { squares }
import ./survey { survey }

fn span_to(x: Int, y: Int = 0, degrees: Int = 0) -> Span {
  survey(squares(2, [(0, 1)]), [Pose(0, 0), Pose(x, y, degrees)]).spans[0]
}

test "a gap that's just out of range never reads as though it were in range" {
  expect range_text(squares(2, [(0, 1)]).bridges[0]) == "3–5"
  gaps = [799, 800, 999, 1000, 1001, 1010, 1011].map(x => gap_text(span_to(x)))
  expect gaps == ["2.9", "3.0", "4.9", "5.0", "5.1", "5.1", "5.2"]

  // This gap is over five paces by a hundred-thousandth of one.
  expect gap_text(span_to(1000, 1)) == "5.1"
}

test "the figures that are printed agree with the word, for every gap near either end of a range" {
  (length, slack) = (each(4..=10), each(1, 2))
  plain = squares(2, [(0, 1)])
  village = Village { ..plain, bridges: [Bridge { ..plain.bridges[0], length, slack }] }
  (least, most) = range_text(village.bridges[0]).cut_text("–")
  expect least.to_int() == length - slack and most?.to_int() == length

  for end in [length - slack, length] {
    for x in -15..=15 {
      for y in 0..=40 {
        span = survey(village, [Pose(0, 0), Pose(500 + 100 * end + x, y)]).spans[0]
        figure = gap_text(span).to_float() else panic("the figure is a number")
        expect (F64(length - slack) <= figure <= F64(length)) == (condition(span) == :fits)
        expect (figure < F64(length - slack)) == (condition(span) == :drooping)
      }
    }
  }
}

test "rock is mentioned before a droop, but not for a bridge that has snapped" {
  words = [700, 900, 1050, 1200].map(x => condition(span_to(x)))
  expect words == [:drooping, :fits, :straining, :snapped]
  expect span_to(400).tension == :drooping and condition(span_to(400)) == :blocked
  expect condition(span_to(2000, 0, 180)) == :snapped
}

expect letter(0) == "A" and letter(17) == "R"

test "a gauge's middle third is the bridge's range" {
  bridge = squares(2, [(0, 1)]).bridges[0]
  marks = [550, 800, 900, 1000, 1100, 5000].map(x => gauge_percent(bridge, span_to(x)))
  expect marks == [0, 34, 50, 66, 83, 100]
}

test "islands are listed as in a sentence" {
  village = squares(3, [])
  expect names_text(village, [1]) == "Beacon"
  expect names_text(village, [0, 2]) == "Mill and Orchard"
  expect names_text(village, [0, 1, 2]) == "Mill, Beacon and Orchard"
  expect condition_text(village, span_to(500, 0, 180)) == "crosses Beacon"
}

test "bridges that were let go are named by their letters" {
  expect let_go_text([3]) == "The wind had to let go of bridge D."
  expect let_go_text([3, 17]) == "The wind had to let go of bridges D and R."
  expect let_go_text([0, 3, 17]) == "The wind had to let go of bridges A, D and R."
}

test "a cluster either swings on a bridge or is adrift" {
  say = each([
    (Cluster { islands: [0, 2], tether: 1 }, "Mill and Orchard can swing freely on bridge B."),
    (Cluster { islands: [0, 2], tether: none }, "Mill and Orchard are adrift."),
    (Cluster { islands: [1], tether: none }, "Beacon is adrift."),
  ])
  expect swing_text(squares(3, []), say.0) == say.1
}

// The gauge is green from 33.3% to 66.7%.
test "a needle is on the green for a gap that just fits, and off it for one that just doesn't" {
  bridge = squares(2, [(0, 1)]).bridges[0]
  expect span_to(800).is_usable() and gauge_percent(bridge, span_to(800)) >= 34
  expect not span_to(1000, 1).is_usable() and gauge_percent(bridge, span_to(1000, 1)) >= 67
}
