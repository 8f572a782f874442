// Converts cubic Bézier outlines to quadratic ones within a tolerance. The variants of a shape are
// all split in the same way, so that they can still be blended.

pub module

must only panic explicitly

import ./conversion
import ./correspondence
import ./outline
import ./problems { is_first_problem }
import ./promises/counts { has_fewest_pieces }
import ./promises/lines { has_right_lines }
import ./promises/refusals { is_acceptable_for_floats, is_float_tolerance, suits_floats }
import ./promises/replacements { is_faithful, passes_checks }
import ./promises/structure { can_blend, keeps_outline }
import ./promises/tolerance { piece_end }
import ./promises/truetype_points {
  is_acceptable_for_truetype, lies_on_grid, lists_family, pairs_up,
}
import ./proofs/faithful { passing_is_faithful }
import ./proofs/listing { faithful_lies_on_grid, listed_family_pairs_up }
import ./truetype
import ./truetype_problems { is_first_truetype_problem }

pub type Point = outline.Point
pub type Handles = outline.Handles
pub type Segment = outline.Segment
pub type Contour = outline.Contour
pub type Outline = outline.Outline
pub type QuadraticSegment = outline.QuadraticSegment
pub type QuadraticContour = outline.QuadraticContour
pub type QuadraticOutline = outline.QuadraticOutline
pub type Piece = outline.Piece
pub type Kind = correspondence.Kind
pub type Mismatch = correspondence.Mismatch
pub type Place = problems.Place
pub type Problem = problems.Problem
pub type Coordinate = truetype.Coordinate
pub type TrueTypePoint = truetype.TrueTypePoint
pub type TrueTypeOutline = truetype.TrueTypeOutline
pub type TrueTypeProblem = truetype_problems.TrueTypeProblem

pub fn point(x: F64, y: F64) -> Point { outline.point(x, y) }

// Converts the variants of a shape together, and returns them in the same order. A cubic that's
// straight in every variant becomes a line, if they share a direction or a spacing of their
// handles. It may have collapsed to a point in some of them. Any other becomes one quadratic
// segment, with the same number of handles in every variant. Lines and quadratics are kept as they
// are. The tolerance is a distance, in the same units as the points.
pub fn convert_all(variants: [Outline], tolerance: F64) -> List<QuadraticOutline> fails Problem {
  claim succeeds == is_acceptable_for_floats(variants, tolerance)
  claim if fails problem { is_first_problem(problem, variants, tolerance) }
  claim if succeeds { result.size == variants.size }
  claim if succeeds {
    every v in 0..variants.size {
      keeps_outline(variants[v], result[v])
        and can_blend(result[0], result[v])
        and has_right_lines(variants, result[v])
        and passes_checks(variants[v], result[v], tolerance, :fractional)
        and has_fewest_pieces(variants, result[v], tolerance, :fractional)
    }
  }

  claim if succeeds {
    every v in 0..variants.size { is_faithful(variants[v], result[v], tolerance, :fractional) }
  }

  if problems.first_problem(variants, tolerance) is some(problem) { fail problem }
  converted = conversion.convert(variants, tolerance, :fractional)
  prove every v in 0..variants.size {
    is_faithful(variants[v], converted[v], tolerance, :fractional)
  } by {
    passing_is_faithful(variants[v], converted[v], tolerance, :fractional)
  }

  converted
}

// Converts an outline that has no other variants.
pub fn convert(shape: Outline, tolerance: F64) -> QuadraticOutline fails Problem {
  claim succeeds == (is_float_tolerance(tolerance) and suits_floats(shape, tolerance))
  claim if fails problem { is_first_problem(problem, [shape], tolerance) }
  claim if succeeds {
    keeps_outline(shape, result) and passes_checks(shape, result, tolerance, :fractional)
  }

  claim if succeeds { has_right_lines([shape], result) }
  claim if succeeds { has_fewest_pieces([shape], result, tolerance, :fractional) }
  claim if succeeds { is_faithful(shape, result, tolerance, :fractional) }

  convert_all([shape], tolerance)[0]
}

// Converts the variants of a shape to points in whole units, which are ready to write into a font.
// The tolerance holds of those very points. Reversing gives the opposite winding, and keeps each
// contour's first point.
pub fn convert_to_truetype(
  variants: [Outline],
  tolerance: F64,
  is_reversed: Bool,
) -> List<TrueTypeOutline> fails TrueTypeProblem {
  claim succeeds == is_acceptable_for_truetype(variants, tolerance)
  claim if fails problem { is_first_truetype_problem(problem, variants, tolerance) }
  claim if succeeds {
    every v in 0..result.size { pairs_up(result[0], result[v]) }
  }

  // The points are those of outlines that keep the promises of `convert_all`, in whole units.
  claim if succeeds {
    any outlines: List<QuadraticOutline> {
      outlines.size == variants.size
        and lists_family(result, outlines, is_reversed)
        and every v in 0..variants.size {
          keeps_outline(variants[v], outlines[v])
            and has_right_lines(variants, outlines[v])
            and passes_checks(variants[v], outlines[v], tolerance, :whole)
            and has_fewest_pieces(variants, outlines[v], tolerance, :whole)
            and is_faithful(variants[v], outlines[v], tolerance, :whole)
        }
    }
  }

  if truetype_problems.first_problem(variants, tolerance) is some(problem) { fail problem }
  converted = conversion.convert(variants, tolerance, :whole)
  prove every v in 0..variants.size {
    is_faithful(variants[v], converted[v], tolerance, :whole)
      and every contour in converted[v].contours { lies_on_grid(contour) }
  } by {
    passing_is_faithful(variants[v], converted[v], tolerance, :whole)
    faithful_lies_on_grid(variants[v], converted[v], tolerance)
  }

  listed = truetype.list_points(converted, is_reversed)
  proof listed_family_pairs_up(listed, converted, is_reversed)
  listed
}

// Puts a quadratic segment's implied joints back, for a format such as SVG that needs every one.
pub fn pieces(handles: Handles, end: Point) -> List<Piece> {
  claim result.size == handles.size
  claim every i, piece in result {
    identical(piece.handle, handles[i]) and identical(piece.end, piece_end(handles, i, end))
  }

  outline.pieces(handles, end)
}
