// The shared programs that someone has changed, which Programs lists so that they need no link.
import unicode
import ../debugger/document { Document }
import ./addresses { case_at, is_shared }

const max_name_length = 30

pub data SharedWork { key address: Text, name: Text }

// `documents` has all that's been saved, by address.
pub fn shared_work(documents: Map<Text, Document>) -> List<SharedWork> {
  claim every address, document in documents {
    if is_changed_share(address, document) {
      any work in result { work.address == address }
    }
  }

  claim every work in result {
    documents.get(work.address) is some(document) and is_changed_share(work.address, document)
  }

  var found = List<SharedWork>()
  for address, document in documents {
    if not is_shared(address) { continue }
    (original, latest) = (case_at(address).source, document.draft else document.source)
    if document.source != original or latest != original {
      found.push(SharedWork { address, name: name_of(latest) })
    }
  }

  found.sorted_by(work => unicode.lower(work.name))
}

spec fn is_changed_share(address: Text, document: Document) -> Bool {
  is_shared(address)
    and (document.source != case_at(address).source
      or (document.draft is some(draft) and draft != case_at(address).source))
}

fn name_of(text: Str) -> Text {
  line = text.lines().first_where(line => not line.is_blank()) else "empty"
  "Shared: {unicode.trim(line).first_chars(max_name_length)}"
}
