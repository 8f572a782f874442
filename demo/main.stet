// Converts a light and a bold letter D together, and prints an SVG picture of five blends of the
// results. Each blend is drawn with its handles as dots, and its original endpoints as squares.
import markup
import matchingcurves { Contour, Outline, Point, QuadraticContour, QuadraticSegment, point }

const tolerance = 1.0

// Returns a shape with a straight back and a round front, that's centered on the height 350.
fn bowl(left: F64, right: F64, radius: F64) -> Contour {
  (top, bottom) = (350.0 - radius, 350.0 + radius)
  shoulder = left + (right - left) * 0.35
  across = shoulder + (right - shoulder) * 0.65
  Contour {
    start: point(left, top),
    segments: [
      :line(point(shoulder, top)),
      :cubic(point(across, top), point(right, 350.0 - radius * 0.6), point(right, 350)),
      :cubic(point(right, 350.0 + radius * 0.6), point(across, bottom), point(shoulder, bottom)),
      :line(point(left, bottom)),
    ],
  }
}

fn letter_d(width: F64, stem: F64) -> Outline {
  Outline { contours: [bowl(0.0, width, 350.0), bowl(stem, width - stem, 350.0 - stem * 0.8)] }
}

// Since the two contours were converted together, their points pair up.
fn blend(from: QuadraticContour, to: QuadraticContour, share: F64) -> QuadraticContour {
  segments = List.filled_by(from.segments.size, i => match (from.segments[i], to.segments[i]) {
    (:line(end), :line(other_end)) => QuadraticSegment.line(end.mix(other_end, share))
    (:quadratic(handles, end), :quadratic(others, other_end)) => QuadraticSegment.quadratic(
      List.filled_by(handles.size, h => handles[h].mix(others[h], share)),
      end.mix(other_end, share),
    )
    else => panic("converted variants have the same kinds of segments")
  })

  QuadraticContour { start: from.start.mix(to.start, share), segments, is_closed: from.is_closed }
}

fn coordinates(at: Point) -> Text { "{at.x.round_to(2)} {at.y.round_to(2)}" }

fn path_data(contour: QuadraticContour) -> Text {
  var path = "M{coordinates(contour.start)}"
  for segment in contour.segments {
    match segment {
      :line(end) => path.add("L{coordinates(end)}")
      :quadratic(handles, end) => for piece in matchingcurves.pieces(handles, end) {
        path.add("Q{coordinates(piece.handle)} {coordinates(piece.end)}")
      }
    }
  }

  if contour.is_closed { path.add("Z") }
  path
}

fn drawing(contours: [QuadraticContour], left: Int) -> Html {
  var ends = "", dots = ""
  for contour in contours {
    ends.add("M{coordinates(contour.start)}h0")
    for segment in contour.segments {
      ends.add("M{coordinates(segment.end())}h0")
      if segment is :quadratic(handles, _) {
        for handle in handles { dots.add("M{coordinates(handle)}h0") }
      }
    }
  }

  shape = contours.map(contour => path_data(contour)).join("")
  """
    <g transform="translate({left} 60)">
      <path d="{shape}" fill="#c9d8ea" fill-rule="evenodd" stroke="#24466e" stroke-width="3"/>
      <path d="{ends}" stroke="#24466e" stroke-width="18" stroke-linecap="square"/>
      <path d="{dots}" stroke="#d9480f" stroke-width="18" stroke-linecap="round"/>
    </g>
    """
}

fn main() {
  masters = matchingcurves.convert_all([letter_d(520.0, 40.0), letter_d(680.0, 220.0)], tolerance)
  (light, bold) = (masters[0].contours, masters[1].contours)
  letters = List.filled_by(5, step => {
    contours = List.filled_by(light.size, i => blend(light[i], bold[i], F64(step) / 4.0))
    drawing(contours, 60 + step * 640 + step * step * 20)
  })

  svg: Html = """
    <svg xmlns="http://www.w3.org/2000/svg" viewBox="0 0 3680 820">{letters}</svg>
    """

  Console.print(svg.text())
}
