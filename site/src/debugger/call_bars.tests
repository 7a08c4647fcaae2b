import ../helpers/runs { recorded }

fn bar_texts(source: Str) -> List<Text> {
  call_bars(recorded(source)).map(bar => "{bar.row} {bar.first}-{bar.last} {bar.title}")
}

test "each call covers its own steps, and one that crashes runs to the end" {
  expect bar_texts("def f(n); return 1 / n; end; f(1); f(0)")
    == ["0 0-6 main program", "1 2-2 f(1)", "1 5-6 f(0)"]
}

test "calls that are too small to see share a bar" {
  expect bar_texts("def f(); end; for i in 1 to 500; f(); end")
    == ["0 0-2002 main program", "1 3-1999 "]
}

test "the deepest recursion fits in the rows" {
  expect call_bars(recorded("def f(); f(); end; f()")).size == 23
}
