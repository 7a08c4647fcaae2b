// The programs that come with the page. Each case has one mistake to track down.

// `expected` is what the program prints once it's mended, if it has a mistake.
pub data Case {
  key id: Text,
  title: Text,
  story: Text,
  hint: Text? = none,
  source: Text,
  expected: List<Text>? = none,
}

const starter: Str = embed "own.pebble"
const bill: Str = embed "bill.pebble"
const backup: Str = embed "backup.pebble"
const stairs: Str = embed "stairs.pebble"
const search: Str = embed "search.pebble"
const twins: Str = embed "twins.pebble"
const prime: Str = embed "prime.pebble"

pub const all: List<Case> = [
  Case {
    id: "bill",
    title: "The bill that's too big",
    story: "The coat costs 200 and is 25% off, so the bill should be 205. Click the 255 in the output, and keep clicking the value that looks wrong.",
    hint: "Pebble has only whole numbers, so 25 / 100 is 0. Try multiplying first.",
    source: bill,
    expected: ["To pay: 205"],
  },
  Case {
    id: "backup",
    title: "The backup that wasn't",
    story: "The backup should still be [62, 75, 48], and no line seems to touch it. Click one of its numbers to see who did.",
    hint: "“=” gives a list a second name. copy(marks) makes a second list.",
    source: backup,
    expected: ["Before: [62, 75, 48]", "After: [72, 85, 58]"],
  },
  Case {
    id: "stairs",
    title: "The short staircase",
    story: "There are 8 ways up five stairs, and three have gone missing. Fifteen calls each have an n of their own. Which gave a wrong answer?",
    hint: "There's one way to climb no stairs, which is to stand still.",
    source: stairs,
    expected: ["Ways up 5 stairs: 8"],
  },
  Case {
    id: "search",
    title: "The search that fell off the end",
    story: "It should print 2 and -1, but it crashes. Follow the values that led up to it.",
    hint: "Where did high come from? The last slot of a list is one less than its length.",
    source: search,
    expected: ["2 -1"],
  },
  Case {
    id: "twins",
    title: "The evil twin",
    story: "An 8 went into this merge sort, and a second 6 came out in its place. Follow the twin back to where it was born.",
    hint: "Compare the two loops at the end of merge.",
    source: twins,
    expected: ["[2, 3, 5, 6, 8, 9]"],
  },
  Case {
    id: "prime",
    title: "The prime suspect",
    story: "7 is prime, and its value did nothing wrong. Click “Why?” beside its line of output, and follow “Ran because” when the values run out.",
    hint: "Every number divides itself. Where should the loop stop?",
    source: prime,
    expected: ["9 is not prime", "7 is prime"],
  },
]

pub const own = Case {
  id: "own",
  title: "Your own program",
  story: "Press Edit, and write anything. It's kept in this browser.",
  source: starter,
}

pub fn after(case: Case) -> Case {
  index = all.find_where(other => other.id == case.id) else return own
  all.get(index + 1) else own
}
