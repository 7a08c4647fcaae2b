// A list is known by its number, so two variables can hold the very same list.
pub type Value = number(Int) | truth(Bool) | list(Int)

pub fn Value.text(self) -> Text {
  match self {
    :number(number) => "{number}"
    :truth(is_true) => "{is_true}"
    :list(list) => "list {list + 1}"
  }
}
