// Decides whether variants correspond, and finds where they first don't.
import ./outline { Outline, Segment }

// What an outline has at some contour and segment. Each contour has one of the two endings just
// past its last segment, so a difference of any sort is a difference in kind at some place.
pub type Kind = line | quadratic(Size) | cubic | open_ending | closed_ending | no_contour

// Variant number `variant` has `found` where the first variant has `expected`. All count from 0.
pub data Mismatch { variant: Size, contour: Size, segment: Size, expected: Kind, found: Kind }

// Returns the earliest difference by contour, then by segment, and then by variant.
pub fn first_mismatch(variants: [Outline]) -> Mismatch? {
  first = try variants.first()

  // The last round of each loop looks just past the end, where another variant may have more.
  for contour in 0..first.contours.size + 1 {
    for segment in 0..segment_count(first, contour) + 1 {
      expected = kind_at(first, contour, segment)
      for variant, outline in variants {
        found = kind_at(outline, contour, segment)
        if found != expected {
          return Mismatch { variant, contour, segment, expected, found }
        }
      }
    }
  }

  none
}

fn segment_count(outline: Outline, contour: Size) -> Size {
  if contour < outline.contours.size { outline.contours[contour].segments.size } else { 0 }
}

fn kind_at(outline: Outline, contour_index: Size, segment_index: Size) -> Kind {
  contour = outline.contours.get(contour_index) else return :no_contour
  if contour.segments.get(segment_index) is some(segment) { return kind_of(segment) }
  if contour.is_closed { :closed_ending } else { :open_ending }
}

fn kind_of(segment: Segment) -> Kind {
  match segment {
    :line(_) => :line
    :quadratic(handles, _) => :quadratic(handles.size)
    :cubic(_, _, _) => :cubic
  }
}

pub Kind is Shown {
  fn text(self) -> Text {
    match self {
      :line => "a line"
      :quadratic(count) => "a quadratic with {count.with_noun("handle", "handles")}"
      :cubic => "a cubic"
      :open_ending => "the end of an open contour"
      :closed_ending => "the end of a closed contour"
      :no_contour => "no such contour"
    }
  }
}

pub Mismatch is Shown {
  fn text(self) -> Text {
    "the variants differ at contour {@contour}, segment {@segment}: "
      + "variant 0 has {@expected}, but variant {@variant} has {@found}"
  }
}
