// Splits a line into tokens, for the parser and for the listing. Nothing is dropped or refused
// here, so the tokens always spell out the line.

pub type TokenKind = keyword | name | number | words | symbol | comment | space | unknown
pub data Token { kind: TokenKind, text: Text }

const keywords: List<Text> = [
  "and", "break", "continue", "def", "else", "end", "false", "for", "if", "in", "not", "or",
  "return", "to", "true", "while",
]

// The longer ones come first, so that "<=" isn't read as "<".
const symbols: List<Text> = [
  "==", "!=", "<=", ">=", "<", ">", "=", "+", "-", "*", "/", "%", "(", ")", "[", "]", ",",
]

const digits = ascii_set("0123456789")
const spaces = ascii_set(" \t\r")
const name_letters = ascii_set_where(c => c is 'a'..='z' | 'A'..='Z' | '0'..='9' | '_')

pub fn tokenize(line: Str) -> List<Token> {
  var tokens = List<Token>(), at = 0
  while at < line.size {
    token = first_token(line[at..])
    at += token.text.size
    tokens.push(token)
  }

  tokens
}

fn first_token(text: Str) -> Token {
  if spaces.has(text[0]) {
    return Token { kind: :space, text: text[..text.skip(0, spaces)] }
  }

  if digits.has(text[0]) {
    return Token { kind: :number, text: text[..text.skip(0, digits)] }
  }

  if text[0] == '#' { return Token { kind: :comment, text } }
  if name_letters.has(text[0]) {
    word = text[..text.skip(0, name_letters)]
    return Token { kind: if keywords.has(word) { :keyword } else { :name }, text: word }
  }

  if text[0] == '"' and text[1..].find('"') is some(length) {
    return Token { kind: :words, text: text[..length + 2] }
  }

  if symbols.first_where(symbol => text.starts_with(symbol)) is some(symbol) {
    return Token { kind: :symbol, text: symbol }
  }

  Token { kind: :unknown, text: text.first_chars(1) }
}
