// A program that uses the package. It fits labels on an A4 sheet, and prints the pattern and its
// mirror images as an SVG picture.

import markup
import sheetfit { Dimensions, Gaps, Job, Margins, Pattern, fit }

// Lengths are in tenths of a millimeter.
const labels = Job {
  sheet: Dimensions { width: 2100, height: 2970 },
  item: Dimensions { width: 440, height: 270 },
  margins: Margins.all(50),
  gaps: Gaps.both(20),
}

const spacing = 200

fn drawing(pattern: Pattern, left: Int) -> Html {
  var shapes = List<Html>()
  for one in pattern.copies() {
    color = if one.is_turned { "#e9a23b" } else { "#3b82c4" }
    shapes.push("""
      <rect x="{one.x}" y="{one.y}" width="{one.width}" height="{one.height}" fill="{color}"/>
      """)
  }

  sheet = pattern.job.sheet
  """
    <g transform="translate({left} {spacing})">
      <rect width="{sheet.width}" height="{sheet.height}" fill="#eee"/>{shapes}
    </g>
    """
}

fn main() {
  answer = fit(labels)
  verdict = if answer.is_optimal() { "optimal" } else { "at most {answer.shortfall()} short" }
  Log.line("{answer.pattern.count()} labels, {verdict}")

  var drawings = List<Html>(), left = spacing
  for pattern in [answer.pattern] + answer.mirror_images() {
    drawings.push(drawing(pattern, left))
    left += labels.sheet.width + spacing
  }

  height = labels.sheet.height + 2 * spacing
  picture: Html = """
    <svg xmlns="http://www.w3.org/2000/svg" viewBox="0 0 {left} {height}">{drawings}</svg>
    """

  Console.print(picture.text())
}
