import ../helpers/runs { best_so_far, recorded, stops }
import ./breakpoints { Breakpoint }

// Where running stops, which has to be the same in both directions.
fn stops_watching(source: Str, line: Int, watch: Str, condition: Str = "") -> List<Int> {
  (recording, breakpoints) = (recorded(source), [Breakpoint { line, condition, watch }])
  found = stops(recording, breakpoints, :forward)
  expect stops(recording, breakpoints, :backward) == found.reversed()
  found
}

test "it stops where the value differs from the last visit's, and not for the first" {
  expect stops_watching(best_so_far, 3, "best") == [6, 11, 18]
  expect stops_watching(best_so_far, 3, " ") == [3, 6, 8, 11, 13, 15, 18]
}

test "the value is still seen where the condition is false, or can't be checked" {
  expect stops_watching(best_so_far, 3, "best", condition: "x < 4") == [6]
  expect stops_watching(best_so_far, 3, "best", condition: "1 / (x - 7) < 9") == [6, 18]
}

test "it never stops if either box can't be read" {
  expect stops_watching(best_so_far, 3, "best +") == []
  expect stops_watching(best_so_far, 3, "best", condition: "x <") == []
}

test "a condition that stays true stops every time, but watching it stops once" {
  source = "sum = 0; for p in [5, 8, 900, 4, 6]; sum = sum + p; end; print(sum)"
  expect stops_watching(source, 2, "", condition: "sum > 100") == [8, 10, 12]
  expect stops_watching(source, 2, "sum > 100") == [8]
}

test "the last value may have been seen in another call" {
  source = "def f(n); if n == 0; return 0; end; return f(n - 1); end; print(f(4))"
  expect stops_watching(source, 2, "n / 2") == [4, 8]
}

test "a line that goes on after its call isn't looked at again" {
  source = "def f(xs); xs[0] = 1; end; xs = [0]; for i in 1 to 3; xs[0] = 0; f(xs); end"
  expect stops_watching(source, 7, "xs[0]") == []
}

test "the last value is kept over a visit that has none, or has a whole list" {
  source = "xs = [4, 4, 6]; for i in [0, 7, 1, 7, 2]; print(i); end"
  expect stops_watching(source, 3, "xs[i]") == [11]
  expect stops_watching(source, 3, "xs") == []
  expect stops_watching("for x in [1, [2], 1, [3], [4], 5]; print(x); end", 2, "x") == [12]
}

test "a value that changed and changed back hasn't changed, under whichever name" {
  source = "xs = [1, 2]; ys = xs; for i in 1 to 4; ys[0] = 9; ys[0] = 1; ys[1] = i / 2; end"
  expect stops_watching(source, 4, "xs[0]") == []
  expect stops_watching(source, 4, "xs[1]") == [8, 12]
}

test "a number differs from true and from false" {
  expect stops_watching("for x in [1, true, true, 0, false]; print(x); end", 2, "x") == [4, 8, 10]
}

test "two breakpoints each have their own last value" {
  recording = recorded("for i in 1 to 3; x = 1; x = 2; end")
  breakpoints = [Breakpoint { line: 2, watch: "i / 3" }, Breakpoint { line: 3, watch: "i / 2" }]
  expect stops(recording, breakpoints, :forward) == [6, 8]
}
