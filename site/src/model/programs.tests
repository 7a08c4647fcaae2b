// Writes random programs that use all of Pebble. Every function has the same few names, so
// recursive calls share them, and each list soon goes by several.
import random { Rng }
import ../helpers/runs { recorded }

// A capital letter stands for one of its forms, which may have capitals of their own. The `last`
// forms end the nesting. A form that's listed twice is twice as likely.
data Rule { letter: Char, last: List<Text>, nesting: List<Text> = [] }

const grammar: List<Rule> = [
  // A number, an index, a truth, a list of numbers, and a grid, which is a list of such lists.
  Rule {
    letter: 'N',
    last: ["n", "m", "n", "m", "1", "2"],
    nesting: [
      "N + N", "N - N", "N * 2", "N / 2", "N % 3", "-N", "(N)", "L[I]", "L[I]", "len(L)", "len(G)",
      "f(A)",
    ],
  },
  Rule { letter: 'I', last: ["0", "1"], nesting: ["((N) % 2 + 2) % 2"] },
  Rule {
    letter: 'T',
    last: ["t", "true", "false"],
    nesting: [
      "N < N", "N <= N", "N > N", "N >= N", "N == N", "N != N", "T and T", "T or T", "not T",
      "(T) == (T)", "(T) != (T)", "(n < 0 or n >= len(xs) or xs[n] > m)", "(m != 0 and n / m > 0)",
    ],
  },
  Rule {
    letter: 'L',
    last: ["xs", "ys", "xs", "ys"],
    nesting: ["G[I]", "G[I]", "[N, N]", "[N, N, N]", "copy(L)", "h(A)"],
  },
  Rule { letter: 'G', last: ["g", "g", "g", "g"], nesting: ["[L, L]", "copy(G)"] },

  // A call's arguments.
  Rule {
    letter: 'A',
    last: ["N, n, t, L, xs, g, fuel, depth + 1", "m, N, T, xs, L, G, fuel, depth + 1"],
  },

  // A statement, and the body of a loop. `R` is left for the function to fill in with its `return`.
  Rule {
    letter: 'S',
    last: ["n = N", "m = N", "t = T", "xs = L", "ys = L", "g = G", `print("is", N, L)`],
    nesting: [
      "L[I] = N", "L[I] = N", "G[I] = L", "push(L, N)", "push(G, L)", "p(A)", "f(A)",
      "if len(xs) > 2; n = pop(xs) + N; end", "if len(g) > 2; ys = pop(g); end",
      "push(ys, N); m = pop(ys)", "push(xs, pop(xs))", "if T; S; S; end", "if T; S; R; end",
      "if T; S; else if T; S; else; S; end", "while T; B; end", "for n in N to N; B; end",
      "for m in L; B; end", "for ys in G; B; end",
    ],
  },
  Rule { letter: 'B', last: ["F; break; end; S; S", "F; break; end; S; if T; continue; end; S"] },

  // Each call and each round uses up fuel, so that every program soon ends.
  Rule { letter: 'F', last: ["fuel[0] = fuel[0] - 1; if fuel[0] < 0 or depth > 3"] },

  // A statement that may stop the program, and one that's sure to.
  Rule {
    letter: 'X',
    last: [
      "S", "S", "S", "S", "S", "S", "S", "S", "n = L[N]", "L[N] = N", "n = N / N", "pop(L)",
      "n = N % N", "Y",
    ],
  },
  Rule {
    letter: 'Y',
    last: [
      "n = p(A)", "n = N + (T)", "t = L == L", "n = only_in_main", "if N; end", "pop([])",
      "n = N / (m - m)",
    ],
  },

  // The rest are for `branching_program`: a test, and a statement outside a loop and inside one.
  Rule {
    letter: 'Q',
    last: ["n > 0", "n % 2 == 0", "n == 1", "true", "false", "false", "n > 0 and f(n - 1) == 0"],
    nesting: ["n > 0", "n < 2", "false", "6 / (n - 1) > 0"],
  },
  Rule {
    letter: 'O',
    last: ["x = n", "print(n)", `print("hi")`, "if Q; return n; end"],
    nesting: [
      "if Q; O; O; end", "if Q; O; else; O; end", "if Q; O; else if Q; O; else; O; end",
      "if Q; O; else; return 0; O; end", "for i in 1 to n; W; W; end", "for x in [1, 2]; W; W; end",
      "k = 2; while k > 0; k = k - 1; W; end", "while Q; W; break; end",
    ],
  },
  Rule {
    letter: 'W',
    last: ["x = n", "print(x)", "if Q; break; end", "if Q; return 1; end", "break"],
    nesting: [
      "if Q; W; W; end",
      "if Q; W; else if Q; W; else; W; end",
      "if Q; end",
      "for j in [0, 1]; if j == 0; W; continue; end; W; end",
      "for j in 1 to n; W; if Q; continue; W; end; W; end",
    ],
  },
]

fn expanded(edit rng: Rng, form: Str, room: Int) -> Text {
  var text = ""
  for letter in form.chars {
    if grammar.first_where(rule => rule.letter == letter) is some(rule) {
      forms: List<Text> = if room > 0 { rule.last + rule.nesting } else { rule.last }
      text.add(expanded(edit rng, forms[rng.below(forms.size)], room - 1))
    } else {
      text.push_char(letter)
    }
  }

  text
}

fn function(edit rng: Rng, name: Str, quick_return: Str, full_return: Str, ending: Str) -> Text {
  body = expanded(edit rng, "F; {quick_return}; end; S; S; S; X; {ending}", 3)
  filled = expanded(edit rng, body.replace("R", full_return), 2)
  "def {name}(n, m, t, xs, ys, g, fuel, depth); {filled}; end"
}

// As in the other tests, a semicolon stands for a new line. f returns a number, h a list, and p
// nothing.
pub fn random_program(seed: Int) -> Text {
  var rng = random.new(seed)
  [
    function(edit rng, "f", "return n", "return N", "R"),
    function(edit rng, "h", "return ys", "return L", "R"),
    function(edit rng, "p", "return", "return", "S"),
    "n = 1; m = 3; t = true; xs = [n, 2]; ys = [m, n, 0]; g = [xs, [4, m]]",
    "fuel = [25]; depth = 0; only_in_main = 0",
    expanded(edit rng, "p(A); n = f(A); xs = h(A); print(N, L)", 1),
  ].join("; ")
}

// A short program that's nearly all tests and jumps. Some of its lines can't be reached, g may
// never be called, and it may stop in the middle of a test.
pub fn branching_program(seed: Int) -> Text {
  var rng = random.new(seed)
  f = expanded(edit rng, "def f(n); x = 0; O; O; return 0; end", 2)
  g = expanded(edit rng, "def g(n); x = 0; O; O; end", 3)
  [
    f,
    "for n in 0 to {rng.below(3)}",
    expanded(edit rng, "if Q; g(n); end", 1),
    "end",
    g,
    "print(f(2))",
  ].join("; ")
}

// The tests that use these programs would show little if they all stopped at once.
test "random programs are lively, and end in every way" {
  recordings = List.filled_by(200, seed => recorded(random_program(seed)))
  expect recordings.count(recording => recording.problem is none) >= 100
  expect recordings.count(recording => recording.steps.size > 100) >= 100
  expect recordings.count(recording => recording.calls.any(call => call.depth > 3)) >= 100
  for reason in [
    "has no slot", "divided by zero", "nothing to pop", "didn't return", "needs a number",
    "needs true or false", "can't be compared", "has no value",
  ] {
    expect recordings.any(recording => (recording.problem?.message else "").contains(reason))
  }
}
