// A drawing on paper, in millimeters, which can be shown on the page or written as an SVG file.
import markup
import ../rules/vector { Vector }

// A tip may end under a thousandth of a millimeter from an edge, and rounding mustn't push it
// through.
pub const cut_decimals = 10

pub table Pen | fill: Literal | color: Literal | width: F64 | dashes: Literal {
  cut         | "none"        | "black"        | 0.4        | "none"
  rim         | "none"        | "black"        | 0.25       | "none"
  fold        | "none"        | "#556677"      | 0.25       | "2 1.5"
  faint       | "none"        | "#9cc4e4"      | 0.25       | "none"
  waste       | "#c9dcec"     | "none"         | 0.0        | "none"
  notch       | "#c9dcec"     | "black"        | 0.4        | "none"
  lost        | "#ffb3bd"     | "#d6455d"      | 0.2        | "none"
  bar         | "none"        | "black"        | 1.0        | "none"
}

pub data Stroke { pen: Pen, path: Text }

// A label is centered on `at`.
pub data Label { text: Text, at: Vector, size: F64 = 4.4 }

// `corner` is the sheet's top left, measured from the flake's center.
pub data Sheet {
  corner: Vector,
  width: F64,
  height: F64,
  strokes: List<Stroke>,
  labels: List<Label> = [],
}

pub fn Sheet.view_box(self) -> Text { "{@corner.x} {@corner.y} {@width} {@height}" }

pub fn Sheet.svg(self) -> Text {
  file: Html = """
    <svg xmlns="http://www.w3.org/2000/svg" width="{@width}mm" height="{@height}mm" viewBox="{@view_box()}"
      font-family="Georgia, serif" text-anchor="middle" stroke-linejoin="round">
    {@strokes.map(stroke_tag)}{@labels.map(label_tag)}</svg>
    """
  file.text()
}

fn stroke_tag(stroke: Stroke) -> Html {
  pen = stroke.pen
  """
    <path class="{pen.name}" d="{stroke.path}"
      fill="{pen.fill}" stroke="{pen.color}" stroke-width="{pen.width}" stroke-dasharray="{pen.dashes}"/>

    """
}

fn label_tag(label: Label) -> Html {
  "<text x='{label.at.x.round()}' y='{label.at.y.round()}' font-size='{label.size}'>{label.text}</text>\n"
}
