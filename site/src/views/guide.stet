// All of Pebble, by example.

// Each sample may use what the earlier ones made.
const lessons: List<(Text, Text)> = [
  ("age = 12  # a comment", "Stores a value. Each line does one thing."),
  (
    "half = (age + 1) / 2",
    "Numbers are whole. There are + - * / and %, which is the remainder. Dividing drops the fraction.",
  ),
  (`print("Half is", half)`, "Prints words and values."),
  (
    "if age < 13\n  price = 5\nelse if age >= 65\n  price = 7\nelse\n  price = 9\nend",
    "Compare with == != < <= > >=, which give true or false. Combine tests with and, or and not.",
  ),
  (
    "xs = [4, 5, 6]\nxs[0] = xs[2]",
    "A list's slots count from 0. Two variables can hold the same list.",
  ),
  (
    "push(xs, len(xs))\nlast = pop(xs)\nys = copy(xs)",
    "push adds to the end, pop takes from the end, len counts the slots, and copy makes a new list.",
  ),
  (
    "for i in 1 to 3\n  print(i)\nend",
    "Counts 1, 2, 3. Changing i inside the loop changes the count. To go through a list, write for x in xs.",
  ),
  (
    "while age > 0\n  age = age - 5\nend",
    "break leaves a loop, and continue goes on to its next round.",
  ),
  (
    "def double(n)\n  return n * 2\nend",
    "A function sees only its own variables, and may call itself.",
  ),
]

pub view LanguageGuide() {
  <aside class="panel" aria-label="The language">
    <header><h2>"Pebble"</h2><small>"This is the whole language"</small></header>
    <dl class="panel-body" tabindex="0">
      for (sample, meaning) in lessons key sample {
        <div><dt>{sample}</dt><dd class="note">{meaning}</dd></div>
      }
    </dl>
  </aside>
}
