import ../debugger/output { printed_text }
import ../helpers/runs { complaint, recorded }

test "a shorthand assignment is spelled out" {
  symbol = each("+", "-", "*", "/", "%")
  expect complaint("x = 1\nx {symbol}= 1")
    == "2: Pebble has no “{symbol}=”. Write “x = x {symbol} 1” instead."
}

test "the advice fits the line, and other lines get none" {
  expect complaint("  xs[i + 1]-=2 * n  # less").contains("“xs[i + 1] = xs[i + 1] - 2 * n”")
  expect complaint("x +=").contains("“x = x + …”")
  expect complaint("1 += 2") == "1: Expected a value, but found “=”."
  expect complaint(`print("x += 1")`) == "none" and complaint("pop(xs) # x += 1") == "none"
}

test "the advised line does what the shorthand would" {
  (outer, inner) = (each("+", "-", "*", "/", "%"), each("+", "-", "*", "/", "%"))
  advice = shorthand_advice("x {outer}= 17 {inner} 5") else panic("it's a shorthand")
  line = (advice.cut_text("Write “").1 else panic("it has a line")).cut_text("”").0
  expect printed_text(
    recorded("x = 1003; y = 17 {inner} 5; z = x {outer} y; {line}; print(x == z)")
  ) == ["true"]
}

test "an elif is told to be an else if" {
  line = each("elif false", "elif", "elif (1 < 2)", "elif (a) or b", "elif not a", "elif -a < 0")
  expect complaint("if true\n{line}\nend") == "2: Pebble has no “elif”. Write “else if” instead."
}

test "a program that uses elif as a name still runs" {
  source = "def elif(n); print(n); end; elif = [1]; elif[0] = 2; elif(elif[0])"
  expect printed_text(recorded(source)) == ["2"]
}
