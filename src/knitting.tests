const preferences = Preferences { tail: 5, carry: 2 }

// Knits rows of 100 stitches. Each letter is a color, and its capital is a second ball of it.
fn knit_letters(letters: Str) -> List<Row> {
  choices = letters.bytes.map(letter => {
    Choice { stitches: 100, color: letter.lower_ascii(), ball: letter }
  })

  knit(choices, preferences)
}

fn yarn_of(letters: Str) -> List<Size> { knit_letters(letters).map(row => row.yarn) }

test "casting on, binding off and two tails are paid for" {
  expect yarn_of("aaa") == [210, 100, 200]
  expect yarn_of("a") == [310]
}

test "a color is carried past a short stripe, and cut for a tall one" {
  expect yarn_of("abbaa") == [210, 110, 100, 102, 200]
  expect yarn_of("abbbaa") == [210, 110, 100, 100, 110, 200]
}

test "a new ball has its own tails, and the old one is cut" {
  expect yarn_of("aAaa") == [210, 110, 110, 200]
}

test "a flat piece needs an even number of rows between two stripes of a color" {
  expect can_knit_flat(knit_letters(each("a", "aabbaa", "abba", "abcabc", "aaabbbcccaaa")))
  expect not can_knit_flat(knit_letters(each("aba", "aabbbaa", "abA", "abcdab", "abbbbbbbbbbba")))
}
