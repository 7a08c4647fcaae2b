// The part of the page's address after "#" says which program is open.
import codec
import ../language/parser { first_error }
import ./cases { Case }

const shared_prefix = "shared-"

// A shared address holds the whole program, so no server has to.
pub fn shared_address(source: Str) -> Text { "{shared_prefix}{codec.base64_url(source)}" }

pub fn case_at(address: Str) -> Case {
  if address.strip_prefix(shared_prefix) is some(code) { return shared_case(address, code) }
  if address == cases.own.id { return cases.own }
  cases.all.first_where(case => case.id == address) else cases.all[0]
}

fn shared_case(id: Str, code: Str) -> Case {
  if codec.from_base64(code) is some(bytes)
      and bytes.utf8() is some(source)
      and first_error(source) is none {
    return Case {
      id,
      title: "A shared program",
      story: "Someone sent you this. Your changes stay in your own browser.",
      source,
    }
  }

  Case {
    id,
    title: "A damaged link",
    story: "This link's program can't be read. Was the link cut short?",
    source: "",
  }
}
