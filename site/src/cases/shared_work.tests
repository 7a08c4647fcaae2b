import ../debugger/breakpoints { Breakpoint }
import ./addresses { shared_address }
import ./cases

// The names of shared programs that have been changed to these texts.
fn names(texts: [Str]) -> List<Text> {
  var documents = Map<Text, Document>()
  for index, text in texts {
    documents[shared_address("x = {index}")] = Document { source: text }
  }

  shared_work(documents).map(work => work.name)
}

test "a name is the first 30 characters of the first line that isn't blank" {
  expect names(["\n \t\n   x = 1  \r\ny = 2"]) == ["Shared: x = 1"]
  expect names(["    # {"é".repeat(40)}"]) == ["Shared: # {"é".repeat(28)}"]
  expect names(["", " \n\n"]) == ["Shared: empty", "Shared: empty"]
}

test "names are sorted without regard to capitals" {
  expect names(["# cherry", "# Banana", "# apple"])
    == ["Shared: # apple", "Shared: # Banana", "Shared: # cherry"]
}

test "a changed text or draft counts, breakpoints don't, and the latest text gives the name" {
  (document, listed) = each(
    (Document { source: "# link", breakpoints: [Breakpoint { line: 1 }] }, ""),
    (Document { source: "# link", draft: "# link" }, ""),
    (Document { source: "# link", draft: "half =" }, "Shared: half ="),
    (Document { source: "# mine" }, "Shared: # mine"),
    (Document { source: "# mine", draft: "# link" }, "Shared: # link"),
  )
  var documents = Map<Text, Document>()
  documents["own"] = document
  documents[shared_address("# link")] = document
  expect shared_work(documents).map(work => work.name).join(", ") == listed
}

test "every address saves its work as a case, as your own, or as shared" (rest: Text) {
  id = case_at("{each("", "own", "program-", "shared-")}{rest}").id
  expect cases.all.any(case => case.id == id) or id == cases.own.id or is_shared(id)
  expect case_at(id).id == id
}
