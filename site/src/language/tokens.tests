fn kinds_and_texts(line: Str) -> Text {
  tokenize(line)
    .filter(token => token.kind != :space)
    .map(token => "{token.kind.name}:{token.text}")
    .join(" ")
}

expect kinds_and_texts("if iffy<=10 # why")
  == "keyword:if name:iffy symbol:<= number:10 comment:# why"

expect kinds_and_texts(`print("a # b")`) == `name:print symbol:( words:"a # b" symbol:)`
expect kinds_and_texts(`"é`) == `unknown:" unknown:é`

test "the tokens spell out the line" (line: Text) {
  expect tokenize(line).map(token => token.text).join("") == line
}
