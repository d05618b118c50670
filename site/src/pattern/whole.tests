import ../helpers/games { in_full, played, with_holes }
import ../helpers/measures { across }
import ../helpers/svg { cut_line, line_in }
import ../rules/choices { Choices }
import ../rules/levels { Level }

test "with Every point at 16 cm, the outline is where it was before there were choices" {
  game = played(Level.blizzard.recipe)
  factor = 80.0 / paths.reach(game.flake())
  path = paths.polygon(paths.corners(game.flake()).map(corner => corner * factor), decimals: 10)
  file = whole_outline(in_full(game)).svg()
  expect cut_line(file).size == 600 and file.contains(path)
  expect file.contains(`width="180mm" height="180mm" viewBox="-90 -90 180 180"`)
}

test "a flake that loses its furthest tips is enlarged, and is still one closed path" {
  cutout = Cutout(played("star-1-3559_needle-11-961"), Choices { size: 16, tool: :scissors })
  file = whole_outline(cutout).svg()
  expect cut_line(file).size == 60 and across(cut_line(file)) == 160.0
  expect file.split('<').list().map(tag => tag.first_bytes(4)) == ["", "svg ", "path", "/svg"]
  expect file.bytes.count(byte => byte == 'M') == 1 and file.contains(`Z"`)
}

test "the preview has each corner that's left out, even beyond the enlarged pattern" {
  game = played("star-1-3559_needle-11-961")
  cutout = Cutout(game, Choices { size: 16, tool: :scissors })
  preview = outline_preview(cutout)
  (cut, lost) = (cut_line(preview.svg()), line_in(preview.svg(), "lost"))
  expect lost.size == 7 * 12 * 3 and 200.0 < across(lost) < preview.width

  // Both outlines begin at the same corner of the hexagon, which is 100 from the center.
  for corner in paths.corners(game.flake()) {
    expect (cut + lost).any(point => (point - corner * (cut[0].x / 100.0)).length() < 0.01)
  }
}

test "the outline's file has six closed holes, and then just what it has without them" {
  plain = whole_outline(Cutout(played("star-2-30"), Choices { size: 16, tool: :scissors }))
  holed = whole_outline(with_holes("star-2-30", 16, :scissors))
  expect Sheet { ..holed, strokes: holed.strokes[6..] } == plain
  expect holed.strokes.all(stroke => stroke.pen == :cut and stroke.path.ends_with("Z"))
}
