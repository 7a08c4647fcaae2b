import ../debugger/output { printed_text }
import ../helpers/runs { complaint, recorded, with_newlines }
import ../model/programs { random_program }
import ./tokens { tokenize }

test "a shorthand assignment is spelled out" {
  symbol = each("+", "-", "*", "/", "%")
  expect complaint("x = 1\nx {symbol}= 1")
    == "2: Pebble has no “{symbol}=”. Write “x = x {symbol} 1” instead."
}

test "the advice fits the line, and other lines get none" {
  expect complaint("  xs[i + 1]-=2 * n  # less").contains("“xs[i + 1] = xs[i + 1] - 2 * n”")
  expect complaint("x +=").contains("“x = x + …”")
  expect complaint("1 += 2") == "1: Expected a value, but found “=”."
  expect complaint(`print("x += 1")`) == "none" and complaint("pop(xs) # x += 1") == "none"
}

test "the advised line does what the shorthand would" {
  (outer, inner) = (each("+", "-", "*", "/", "%"), each("+", "-", "*", "/", "%"))
  advice = shorthand_advice("x {outer}= 17 {inner} 5") else panic("it's a shorthand")
  line = (advice.cut_text("Write “").1 else panic("it has a line")).cut_text("”").0
  expect printed_text(
    recorded("x = 1003; y = 17 {inner} 5; z = x {outer} y; {line}; print(x == z)")
  ) == ["true"]
}

test "an elif is told to be an else if" {
  line = each("elif false", "elif", "elif (1 < 2)", "elif (a) or b", "elif not a", "elif -a < 0")
  expect complaint("if true\n{line}\nend") == "2: Pebble has no “elif”. Write “else if” instead."
}

test "a program that uses elif as a name still runs" {
  source = "def elif(n); print(n); end; elif = [1]; elif[0] = 2; elif(elif[0])"
  expect printed_text(recorded(source)) == ["2"]
}

const prints: List<Text> = ["print()", "print(1)", "print(n, [2])", `print("hi")`, `print("is", n)`]
const no_value = "print gives no value, so it needs a line of its own."

test "print is refused in the same words in place of any number" (seed: Int, pick: u16, form: u8) {
  var lines = with_newlines(random_program(seed)).lines().map(line => tokenize(line))
  var places = List<(Int, Int)>()
  for row, tokens in lines {
    for column, token in tokens {
      if token.kind == :number { places.push((row, column)) }
    }
  }

  (row, column) = places[Int(pick) % places.size]
  lines[row][column].text = prints[Int(form) % prints.size]
  source = lines.map(tokens => tokens.map(token => token.text).join("")).join("\n")
  expect complaint(source) == "{row + 1}: {no_value}"
}

test "so is a line that begins with print and goes on to use its value" {
  call = prints[each(0..prints.size)]
  for rest in Operator.all.map(operator => " {operator.symbol} 1") + ["[0]", "[0] = 1"] {
    expect complaint(call + rest) == "1: {no_value}"
  }
}

test "advice doesn't hide an earlier mistake, and a later one doesn't hide advice" {
  expect complaint("y = * print(1)") == "1: Expected a value, but found “*”."
  expect complaint("print((1) + * 2)") == "1: Expected a value, but found “*”."
  expect complaint("elif 1 +") == "1: {elif_advice}"
  expect complaint("elif +") == "1: Expected a value, but the line ends."
  expect complaint("y = print(1 +") == "1: {print_advice}"
  expect complaint("y = g(print(1))\nend") == "1: {print_advice}"
  expect complaint("x += print(1)").contains("“x = x + print(1)”")
}
