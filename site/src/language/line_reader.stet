// Reads the tokens and expressions of one line.
import ./syntax { Expression, Operator, SyntaxError }
import ./tokens { Token, TokenKind, tokenize }

// This also limits how deeply an expression can nest.
const max_tokens = 250

// `not` binds more tightly than `and`, and less tightly than a comparison.
const not_binding = 3

pub data CallSite { line: Int, name: Text, argument_count: Int }

// `calls` has each call that's been read, to be checked once all the functions are known. `at` is
// how many of the `tokens` have been read.
pub type LineReader {
  pub readonly line: Int,
  pub readonly calls: List<CallSite> = [],
  pub readonly tokens: List<Token>,
  pub readonly at: Int = 0,
}

pub fn LineReader.new(text: Str, line: Int) -> LineReader {
  reader = LineReader {
    line,
    tokens: tokenize(text).filter(token => token.kind is not (:space | :comment)),
  }

  if reader.tokens.size > max_tokens { fail reader.error("This line is too long. Split it up.") }
  if reader.tokens.first_where(token => token.kind == :unknown) is some(token) {
    if token.text == `"` { fail reader.error("These words need a closing quote.") }
    fail reader.error("Pebble doesn't use the character “{token.text}”.")
  }

  reader
}

// Reads a text that's one expression and nothing else.
pub fn read_expression(text: Str) -> Expression {
  var reader = LineReader(text, 0)
  expression = reader.expression()
  reader.need_end()
  expression
}

pub fn LineReader.error(self, message: Str) -> SyntaxError { SyntaxError { line: @line, message } }

pub fn LineReader.is_done(self) -> Bool { @at >= @tokens.size }

fn LineReader.expected(self, what: Str) -> SyntaxError {
  token = @tokens.get(@at) else return @error("Expected {what}, but the line ends.")
  @error("Expected {what}, but found “{token.text}”.")
}

pub fn LineReader.is_at(self, text: Str) -> Bool {
  @tokens.get(@at) is some(token) and token.text == text
}

// Moves past the next token if it's `text`.
pub fn LineReader.eat(edit self, text: Str) -> Bool {
  is_next = @is_at(text)
  if is_next { @at += 1 }
  is_next
}

pub fn LineReader.eat_kind(edit self, kind: TokenKind) -> Text? {
  token = try @tokens.get(@at)
  if token.kind != kind { return none }
  @at += 1
  token.text
}

pub fn LineReader.need(edit self, text: Str) {
  if not @eat(text) { fail @expected("“{text}”") }
}

pub fn LineReader.need_end(edit self) {
  if @eat("=") {
    fail @error("A single “=” stores a value. To compare two, write “==”.")
  }

  if not @is_done() { fail @expected("the end of the line") }
}

pub fn LineReader.name(edit self) -> Text { @eat_kind(:name) else fail @expected("a name") }

// Whether another item follows, in a series that has commas between items and ends at `closer`.
pub fn LineReader.has_item(edit self, closer: Str, items_read: Int) -> Bool {
  if @eat(closer) { return false }
  if items_read > 0 and not @eat(",") { fail @expected("“,” or “{closer}”") }
  true
}

pub fn LineReader.expression(edit self, least_binding: Int = 0) -> Expression fails SyntaxError {
  var left = if least_binding <= not_binding and @eat("not") {
    Expression.opposite(@expression(least_binding: not_binding))
  } else {
    @operand()
  }

  while @next_operator() is some(operator) and operator.binding >= least_binding {
    @at += 1
    left = :binary(operator, left, @expression(least_binding: operator.binding + 1))
  }

  left
}

pub fn LineReader.next_operator(self) -> Operator? {
  token = try @tokens.get(@at)
  Operator.all.first_where(operator => operator.symbol == token.text)
}

fn LineReader.operand(edit self) -> Expression fails SyntaxError {
  if @eat("-") { return :negative(@operand()) }
  var operand = @atom()
  while @eat("[") {
    operand = :slot(operand, @expression())
    @need("]")
  }

  operand
}

fn LineReader.atom(edit self) -> Expression fails SyntaxError {
  if @eat("true") { return :truth(true) }
  if @eat("false") { return :truth(false) }
  if @eat("[") { return :list(@expressions_until("]")) }
  if @eat("(") {
    inner = @expression()
    @need(")")
    return :group(inner)
  }

  if @eat_kind(:number) is some(digits) {
    return :number(digits.to_int() else fail @error("That number is too big."))
  }

  if @eat_kind(:words) is not none { fail @error("Words in quotes can only go in print(…).") }
  name = @eat_kind(:name) else fail @expected("a value")
  if not @eat("(") { return :variable(name) }
  arguments = @expressions_until(")")
  @calls.push(CallSite { line: @line, name, argument_count: arguments.size })
  :call(name, arguments)
}

fn LineReader.expressions_until(edit self, closer: Str) -> List<Expression> fails SyntaxError {
  var items = List<Expression>()
  while @has_item(closer, items.size) { items.push(@expression()) }
  items
}
