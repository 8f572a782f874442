// Decides whether variants correspond, and finds where they first don't.
import ./outline { Contour, Outline, Segment }

// What an outline has at some contour and segment. Each contour has one of the two endings just
// past its last segment, so a difference of any sort is a difference in kind at some place.
pub type Kind = line | quadratic(Size) | cubic | open_ending | closed_ending | no_contour

// Variant number `variant` has `found` where the first variant has `expected`. All count from 0.
pub data Mismatch { variant: Size, contour: Size, segment: Size, expected: Kind, found: Kind }

// Returns the earliest difference by contour, then by segment, and then by variant.
pub fn first_mismatch(variants: [Outline]) -> Mismatch? {
  claim (result is none) == all_correspond(variants)
  claim if result is some(found) { is_first_mismatch(found, variants) }

  first = try variants.first()

  // The last round of each loop looks just past the end, where another variant may have more.
  for contour in 0..first.contours.size + 1 {
    invariant every c in 0..contour {
      every s: Size { have_same_kind_at(variants, c, s) }
    }

    for segment in 0..segment_count(first, contour) + 1 {
      invariant every s in 0..segment { have_same_kind_at(variants, contour, s) }

      expected = kind_at(first, contour, segment)
      for variant, outline in variants {
        found = kind_at(outline, contour, segment)
        if found != expected {
          return Mismatch { variant, contour, segment, expected, found }
        }
      }
    }
  }

  prove every v in 0..variants.size { outlines_correspond(first, variants[v]) } by {
    same_kinds_correspond(first, variants[v])
  }

  none
}

fn segment_count(outline: Outline, contour: Size) -> Size {
  if contour < outline.contours.size { outline.contours[contour].segments.size } else { 0 }
}

fn kind_at(outline: Outline, contour_index: Size, segment_index: Size) -> Kind {
  // A mismatch's place is defined by this function, so it has to look at the place that it's given.
  spec here = outline.contours[contour_index]
  claim (result is :no_contour) == (contour_index >= outline.contours.size)
  claim match result {
    :line => here.segments.get(segment_index) is some(:line(_))
    :quadratic(n) => here.segments.get(segment_index) is some(:quadratic(all, _)) and all.size == n
    :cubic => here.segments.get(segment_index) is some(:cubic(_, _, _))
    :open_ending => segment_index >= here.segments.size and not here.is_closed
    :closed_ending => segment_index >= here.segments.size and here.is_closed
    :no_contour => true
  }

  contour = outline.contours.get(contour_index) else return :no_contour
  if contour.segments.get(segment_index) is some(segment) { return kind_of(segment) }
  if contour.is_closed { :closed_ending } else { :open_ending }
}

fn kind_of(segment: Segment) -> Kind {
  match segment {
    :line(_) => :line
    :quadratic(handles, _) => :quadratic(handles.size)
    :cubic(_, _, _) => :cubic
  }
}

pub Kind is Shown {
  fn text(self) -> Text {
    match self {
      :line => "a line"
      :quadratic(count) => "a quadratic with {count.with_noun("handle", "handles")}"
      :cubic => "a cubic"
      :open_ending => "the end of an open contour"
      :closed_ending => "the end of a closed contour"
      :no_contour => "no such contour"
    }
  }
}

pub Mismatch is Shown {
  fn text(self) -> Text {
    "the variants differ at contour {@contour}, segment {@segment}: "
      + "variant 0 has {@expected}, but variant {@variant} has {@found}"
  }
}

// The claims are written in terms of these definitions.

pub spec fn all_correspond(variants: [Outline]) -> Bool {
  every variant in variants { outlines_correspond(variants[0], variant) }
}

pub spec fn outlines_correspond(a: Outline, b: Outline) -> Bool {
  a.contours.size == b.contours.size
    and every c in 0..a.contours.size { contours_correspond(a.contours[c], b.contours[c]) }
}

pub spec fn contours_correspond(a: Contour, b: Contour) -> Bool {
  a.is_closed == b.is_closed
    and a.segments.size == b.segments.size
    and every s in 0..a.segments.size { segments_correspond(a.segments[s], b.segments[s]) }
}

pub spec fn segments_correspond(a: Segment, b: Segment) -> Bool {
  match a {
    :line(_) => b is :line(_)
    :quadratic(handles, _) => b is :quadratic(others, _) and others.size == handles.size
    :cubic(_, _, _) => b is :cubic(_, _, _)
  }
}

// The named variant differs at the named place, and no variant differs at an earlier one.
pub spec fn is_first_mismatch(named: Mismatch, variants: [Outline]) -> Bool {
  named.variant < variants.size
    and named.expected == kind_at(variants[0], named.contour, named.segment)
    and named.found == kind_at(variants[named.variant], named.contour, named.segment)
    and named.found != named.expected
    and (every c in 0..named.contour {
      every s: Size { have_same_kind_at(variants, c, s) }
    })
    and every s in 0..named.segment { have_same_kind_at(variants, named.contour, s) }
}

spec fn have_same_kind_at(variants: [Outline], contour: Size, segment: Size) -> Bool {
  every variant in variants {
    kind_at(variant, contour, segment) == kind_at(variants[0], contour, segment)
  }
}

proof fn same_kinds_correspond(a: Outline, b: Outline) {
  require every c in 0..a.contours.size + 1 {
    every s in 0..segment_count(a, c) + 1 { kind_at(a, c, s) == kind_at(b, c, s) }
  }

  claim outlines_correspond(a, b)

  prove every c in 0..a.contours.size { contours_correspond(a.contours[c], b.contours[c]) } by {
    shorter = min(segment_count(a, c), segment_count(b, c))
    prove kind_at(a, c, shorter) == kind_at(b, c, shorter)
  }
}
