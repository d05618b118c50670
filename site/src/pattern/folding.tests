import ../helpers/games { arms, game_of, in_full, played, with_holes }
import ../helpers/measures { across }
import ../helpers/svg { cut_line, line_in, points_of, rounded }
import ../rules/levels { Level }
import ./sheet { Pen }

test "a six-pointed star is cut from the hexagon's corner to the tip of a point" {
  // The tip is 173.2 from the center and is drawn at 80, so the corner at (50, -86.6) is at
  // (23, -40), and the point begins a third of the way in from there.
  star = in_full(game_of([arms]))
  expect rounded(cut_line(folding_sheet(star).svg())) == [(23.0, -40.0), (8.0, -40.0), (0.0, -80.0)]
}

test "a plain hexagon is one straight cut" {
  expect rounded(cut_line(folding_sheet(in_full(game_of([]))).svg()))
    == [(40.0, -69.0), (0.0, -69.0)]
}

test "the folds halve the disc, quarter it and then narrow it to the top wedge" {
  expect rounded(points_of(fold_lines(84.0)).filter(point => point != Vector {}))
    == [(0.0, 84.0), (0.0, -84.0), (84.0, 0.0), (73.0, -42.0), (42.0, -73.0)]
}

test "a small disc reaches 4 mm beyond the tips, and has its size, its tool and a bar" {
  cutout = Cutout(played("star-2-30"), Choices { size: 6, tool: :childs_scissors })
  sheet = folding_sheet(cutout)
  expect line_in(sheet.svg(), "rim").size == 360 and across(line_in(sheet.svg(), "rim")) == 68.0
  expect line_in(sheet.svg(), "faint").size == 24
  expect sheet.labels.any(label => label.text == "Size: 6 cm · Tool: Child's scissors")
  expect rounded(line_in(sheet.svg(), "bar")) == [(-25.0, 137.0), (25.0, 137.0)]
}

test "above 16 cm, the sheet has just the wedge, and says how large a circle to cut" {
  (size, length, circle) = each((17, 89.0, "17.8"), (40, 204.0, "40.8"))
  sheet = folding_sheet(Cutout(played(Level.blizzard.recipe), Choices { size, tool: :scissors }))
  expect sheet.strokes.map(stroke => stroke.pen) == [:waste, :rim, :cut, :bar]
  expect sheet.labels.any(
    label => label.text == "Cut a circle of thin paper that's {circle} cm across."
  )

  wedge = line_in(sheet.svg(), "rim")
  expect wedge[0] == Vector {} and wedge[1..].all(point => point.length().round_to(1) == length)
  expect wedge[1].bearing() == 0.0 and wedge[wedge.size - 1].bearing().round_to(1) == 30.0
}

test "the notch is half of a hole, in the first fold, and is shaded like the rest of the waste" {
  sheet = folding_sheet(with_holes("star-2-30", 16, :scissors)).svg()
  expect line_in(sheet, "notch").map(point => (point.x.round_to(2), point.y.round_to(2)))
    == [(0.0, -56.46), (3.54, -60.0), (0.0, -63.54)]
  expect Pen.notch.fill == Pen.waste.fill and Pen.notch.color == Pen.cut.color
}

test "the instructions stay on the sheet when they tell of the notch" {
  sheet = folding_sheet(with_holes(Level.blizzard.recipe, each(16, 17, 40), :scissors))
  expect sheet.labels.all(label => label.at.y - sheet.corner.y <= sheet.height - 4.0)
}
