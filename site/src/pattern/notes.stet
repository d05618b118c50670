// What's written on a folding sheet.
import ../paths
import ../rules/choices { Choices, millimeters_per_centimeter }
import ../rules/vector { Vector }
import ./sheet { Label, Sheet, Stroke }

pub fn disc_steps(has_holes: Bool) -> List<Text> {
  steps: List<Text> = [
    "Cut out the circle.",
    "Fold the paper back along lines 1, 2, 3 and 4, keeping the shaded wedge on top.",
    "Cut along the black line through all twelve layers, and drop the shaded part.",
  ]

  // The disc's sheet has no room for another line, so the notch shares the last.
  steps
    + if has_holes {
      ["Snip out the shaded notch in fold 1, and then unfold your snowflake."]
    } else {
      ["Unfold your snowflake."]
    }
}

pub fn template_steps(paper_radius: F64, has_holes: Bool) -> List<Text> {
  across = 2.0 * paper_radius / F64(millimeters_per_centimeter)
  steps: List<Text> = [
    "Cut a circle of thin paper that's {across.to_fixed(1)} cm across.",
    "Fold it in half, in half again and then in thirds,",
    "to make a wedge of twelve layers.",
    "Cut out this template. Clip it on top, with its point at",
    "the paper's center and its straight sides on the folds.",
    "Cut along the line below the shading, through every layer.",
  ]

  steps
    + if has_holes {
      ["Drop the shaded part, and snip out the shaded notch.", "Then unfold your snowflake."]
    } else {
      ["Drop the shaded part, and unfold your snowflake."]
    }
}

// Writes the title at `top`, and under it the choices, the steps and a bar to check the scale by.
pub fn add_notes(edit sheet: Sheet, top: Vector, choices: Choices, steps: [Text]) {
  sheet.labels.push(Label { text: "Bounce a Snowflake", at: top, size: 7.0 })
  sheet.labels.push(Label {
    text: "Size: {choices.size} cm · Tool: {choices.tool.label}",
    at: top + Vector { y: 7.0 },
  })

  var at = top + Vector { y: 15.0 }
  for text in steps {
    sheet.labels.push(Label { text, at })
    at.y += 6.0
  }

  (half, drop) = (Vector { x: 25.0 }, Vector { y: 6.0 })
  sheet.strokes.push(Stroke { pen: :bar, path: paths.line([at - half, at + half]) })
  sheet.labels.push(Label {
    text: "This bar should be 5 cm long. If it isn't, print at 100%.",
    at: at + drop,
    size: 3.6,
  })
}
