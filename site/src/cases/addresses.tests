test "a link that's cut short is damaged, even if what's left is a program" {
  address = shared_address("price = 1234")
  expect case_at(address[..address.size - 4]).title == "A damaged link"
}
