import ./pose { Pose }
import ./samples { squares }
import ./survey { survey }

fn span_to(x: Int, y: Int = 0, degrees: Int = 0) -> Span {
  survey(squares(2, [(0, 1)]), [Pose(0, 0), Pose(x, y, degrees)]).spans[0]
}

test "a gap that's just out of range never reads as though it were in range" {
  expect range_text(squares(2, [(0, 1)]).bridges[0]) == "3–5"
  gaps = [799, 800, 999, 1000, 1001, 1010, 1011].map(x => gap_text(span_to(x)))
  expect gaps == ["2.9", "3.0", "4.9", "5.0", "5.1", "5.1", "5.2"]

  // This gap is over five paces by a hundred-thousandth of one.
  expect gap_text(span_to(1000, 1)) == "5.1"
}

test "rock is mentioned before a droop, but not for a bridge that has snapped" {
  words = [700, 900, 1050, 1200].map(x => condition(span_to(x)))
  expect words == [:drooping, :fits, :straining, :snapped]
  expect span_to(400).tension == :drooping and condition(span_to(400)) == :blocked
  expect condition(span_to(2000, 0, 180)) == :snapped
}

expect letter(0) == "A" and letter(17) == "R"
