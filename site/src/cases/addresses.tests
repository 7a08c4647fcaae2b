import ../helpers/runs { with_newlines }
import ../model/programs { random_program }

test "a link that's cut short is damaged, even if what's left is a program" {
  address = shared_address("price = 1234")
  expect case_at(address[..address.size - 4]).title == "A damaged link"
}

test "a link opens the very program that was shared, or none" (seed: Int, at: u16, letter: Char) {
  source = with_newlines(random_program(seed))
  address = shared_address(source)
  expect case_at(address).source == source

  start = address.cut('-').0.size + 1
  place = start + Int(at) % (address.size - start)
  (head, tail) = (address[..place], address[place + 1..])
  for harmed in [Text(head), head + tail, "{head}{letter}{tail}"] {
    expect case_at(harmed).title == "A damaged link" or case_at(harmed).source == source
  }
}

test "a link that has no checksum still opens" {
  expect case_at("shared-cHJpbnQoNDIp").source == "print(42)"
  expect case_at("shared-cHJpbnQo").title == "A damaged link"
}
