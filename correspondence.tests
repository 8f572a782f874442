import ./outline { Contour, point }

// Builds an outline from a word for each contour. In a word, l is a line, c is a cubic, a digit is
// a quadratic with that many handles, and a final z closes the contour.
fn sketch(words: Str) -> Outline {
  dot = point(0, 0)
  contours = words.words().map(word => Contour {
    start: dot,
    segments: word.trim_suffix("z").bytes.map(letter => match letter {
      'l' => Segment.line(dot)
      'c' => Segment.cubic(dot, dot, dot)
      else => Segment.quadratic(List.filled(Int(letter - '0'), dot), dot)
    }),
    is_closed: word.ends_with("z"),
  })

  Outline { contours }
}

fn compare(sketches: [Str]) -> Mismatch? { first_mismatch(sketches.map(words => sketch(words))) }

fn mismatch(variant: Size, contour: Size, segment: Size, expected: Kind, found: Kind) -> Mismatch {
  Mismatch { variant, contour, segment, expected, found }
}

test "variants with the same kinds of segments correspond" {
  expect compare([]) is none
  expect compare(["lc2z"]) is none
  expect compare(["", ""]) is none
  expect compare(["lc2z z cc", "lc2z z cc", "lc2z z cc"]) is none
}

test "a different kind of segment is named" {
  expect compare(["lz lcl", "lz lll"]) == mismatch(1, 1, 1, :cubic, :line)
  expect compare(["c", "1"]) == mismatch(1, 0, 0, :cubic, :quadratic(1))
  expect compare(["l2", "l3"]) == mismatch(1, 0, 1, :quadratic(2), :quadratic(3))
}

test "a missing or extra segment is named" {
  expect compare(["lclz", "lcz"]) == mismatch(1, 0, 2, :line, :closed_ending)
  expect compare(["lc", "lccc"]) == mismatch(1, 0, 2, :open_ending, :cubic)
}

test "a missing or extra contour is named" {
  expect compare(["lz cz", "lz"]) == mismatch(1, 1, 0, :cubic, :no_contour)
  expect compare(["lz", "lz z"]) == mismatch(1, 1, 0, :no_contour, :closed_ending)
  expect compare(["", "l"]) == mismatch(1, 0, 0, :no_contour, :line)
}

test "an open contour doesn't match a closed one" {
  expect compare(["llz", "ll"]) == mismatch(1, 0, 2, :closed_ending, :open_ending)
}

test "the earliest place is named, whichever variant it's in" {
  expect compare(["ll ll", "ll cl", "lc ll", "lc ll"]) == mismatch(2, 0, 1, :line, :cubic)
  expect compare(["ll ll", "lc"]) == mismatch(1, 0, 1, :line, :cubic)
}

test "the message says where the variants differ, and how" {
  message = "the variants differ at contour 1, segment 4: "
    + "variant 0 has a cubic, but variant 2 has a quadratic with 1 handle"
  expect "{mismatch(2, 1, 4, :cubic, :quadratic(1))}" == message
}
