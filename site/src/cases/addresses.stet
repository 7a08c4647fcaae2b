// The part of the page's address after "#" says which program is open.
import codec
import crc
import ../language/parser { first_error }
import ./cases { Case }

const shared_prefix = "program-"

// Links were once written with no checksum, and people may still have them.
const unchecked_prefix = "shared-"

// A shared address holds the whole program, so no server has to. It has a checksum, since part of
// a program is often a program too.
pub fn shared_address(source: Str) -> Text {
  "{shared_prefix}{crc.crc32(0, source).hex(8)}-{codec.base64_url(source)}"
}

pub fn is_shared(address: Str) -> Bool {
  address.starts_with(shared_prefix) or address.starts_with(unchecked_prefix)
}

pub fn case_at(address: Str) -> Case {
  if is_shared(address) { return shared_case(address) }
  if address == cases.own.id { return cases.own }
  cases.all.first_where(case => case.id == address) else cases.all[0]
}

fn shared_source(address: Str) -> Text? {
  if address.strip_prefix(unchecked_prefix) is some(code) { return decoded(code) }
  (_, code) = (try address.strip_prefix(shared_prefix)).cut('-')
  source = try decoded(try code)
  if shared_address(source) == address { source } else { none }
}

fn decoded(code: Str) -> Text? { Text(try (try codec.from_base64(code)).utf8()) }

fn shared_case(id: Str) -> Case {
  if shared_source(id) is some(source) and first_error(source) is none {
    return Case {
      id,
      title: "A shared program",
      story: "Someone sent you this. Your changes stay in your own browser.",
      source,
    }
  }

  Case {
    id,
    title: "A damaged link",
    story: "This link's program can't be read. Was the link cut short?",
    source: "",
  }
}
