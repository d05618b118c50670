// Reads lines back from the paths that the page draws and the files that it writes.
import ../rules/vector { Vector }

// The points of a path that's made of straight lines.
pub fn points_of(path: Str) -> List<Vector> {
  path.replace("M", "L").replace("Z", "").split('L').list().filter_map(pair => {
    (x, y) = pair.cut(' ')
    Vector { x: try x.to_float(), y: try (try y).to_float() }
  })
}

pub fn rounded(points: [Vector]) -> List<(F64, F64)> {
  points.map(point => (point.x.round(), point.y.round()))
}

pub fn line_in(file: Str, pen: Str) -> List<Vector> {
  (_, some(rest)) = file.cut_text("class=\"{pen}\" d=\"") else panic("there's no such line")
  points_of(rest.cut('"').0)
}

pub fn cut_lines(file: Str) -> List<List<Vector>> {
  file.split_text(`class="cut" d="`).list()[1..].map(rest => points_of(rest.cut('"').0))
}

pub fn cut_line(file: Str) -> List<Vector> {
  [line] = cut_lines(file) else panic("there should be one line to cut")
  line
}
