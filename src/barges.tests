// A name is drawn as its letters, and then typed in some way.

// Each row is another letter or digit, with three ways to type it. No one character is a j with an
// acute accent.
table Letter | small: Str | capital: Str | in_parts: Str {
  e          | "e"        | "E"          | "e"
  e_dots     | "ë"        | "Ë"          | "e\u{308}"
  e_acute    | "é"        | "É"          | "e\u{301}"
  j          | "j"        | "J"          | "j"
  j_acute    | "j\u{301}" | "J\u{301}"   | "j\u{301}"
  short_i    | "й"        | "Й"          | "и\u{306}"
  two        | "2"        | "2"          | "2"
  roman_two  | "\u{2171}" | "\u{2161}"   | "\u{2171}"
}

// What a keyboard may put before or after a letter.
table Filler      | typed: Str {
  nothing         | ""
  spaces          | "  "
  no_break_space  | "\u{a0}"
  hyphen          | "-"
  soft_hyphen     | "\u{ad}"
  straight        | "'"
  curly           | "\u{2019}"
  acute           | "\u{b4}"
  acute_on_space  | " \u{301}"
  modifier_letter | "\u{2bc}"
  anchor          | "\u{2693}\u{fe0f}"
  selector        | "\u{fe0f}"
}

type Way = small | capital | in_parts
data Typing { ways: [Way; 3], fillers: [Filler; 4] }
type Length = Int where 1 <= it <= 3

fn Typing.of(self, letters: [Letter]) -> Text {
  var name: Text = @fillers[3].typed
  for i, letter in letters {
    name += match @ways[i] {
      :small => letter.small
      :capital => letter.capital
      :in_parts => letter.in_parts
    }

    name += @fillers[i].typed
  }

  name
}

test "two names are one barge's exactly if they have the same letters and digits" (
  drawn: [Letter; 3],
  length: Length,
  one: Typing,
  other: Typing,
) {
  letters = drawn[..length]
  name = one.of(letters)
  expect is_same_barge(name, other.of(letters))
  expect not is_same_barge(name, other.of(letters[1..]))
  for i in 0..length {
    for letter in Letter.all {
      var changed = copy letters
      changed[i] = letter
      expect is_same_barge(name, other.of(changed)) == (letter == letters[i])
    }
  }
}

test "names with no letter or digit are one barge's only if they have the same signs" (
  one: Filler,
  other: Filler,
) {
  expect is_same_barge("*{one.typed}*", " *{other.typed}* ") == (one == other)
}
