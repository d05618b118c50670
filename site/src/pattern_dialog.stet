// The dialog that shows a flake's cutting patterns, to print or download.
import icons { Icon }
import widgets/dialog
import ./chosen { ChoiceFields }
import ./pattern/folding { folding_sheet, needs_template }
import ./pattern/narrowest { narrowest_place }
import ./pattern/sheet { Sheet }
import ./pattern/whole { outline_preview, whole_outline }
import ./rules/choices { Centimeters }
import ./rules/cutout { Cutout, size_for_all }
import ./rules/game { Game }

pub var is_open = false

fn download(sheet: Sheet, name: Str) {
  Files.download(Files.from_bytes(name, "image/svg+xml", sheet.svg()))
}

pub view PatternButton() {
  <button on.click={@is_open = true}><Icon name={icons.scissors}/>"Cutting pattern"</button>
}

pub view PatternDialog(game: Game) {
  live cutout = Cutout(game, chosen.current)

  <dialog.Dialog class="patterns" aria-label="Cutting pattern" on.close={@is_open = false}>
    <header>
      <h2>"Cut it out of paper"</h2>
      <button class="icon ghost" aria-label="Close" on.click={@is_open = false}>
        <Icon name={icons.x}/>
      </button>
    </header>
    <div class="options"><ChoiceFields/><Summary game={game} cutout={@cutout}/></div>
    <div class="sheets">
      <Folding cutout={@cutout}/>
      <Whole cutout={@cutout}/>
    </div>
  </dialog.Dialog>
}

view Summary(game: Game, cutout: Cutout) {
  live tool = cutout.choices.tool
  live offer = size_for_all(game, @tool)
  live points = (cutout.kept.size + cutout.left_out.size).with_noun("point", "points")

  <div class="summary">
    <p role="status">
      "Keeps {cutout.kept.size} of {@points}. "
      "The narrowest place is {narrowest_place(cutout).to_fixed(2)} mm."
      if cutout.choices.wants_holes and cutout.holes.is_empty() { " There's no room for holes." }
    </p>
    <div class="offer">
      if not cutout.left_out.is_empty() {
        if @offer is some(size) {
          <button on.click={take_offer(size)}>"Keep them all at {size} cm"</button>
        } else {
          <p>"No size keeps them all with this tool."</p>
        }
      }
    </div>
  </div>
}

// The button goes once it's pressed, so the focus moves to the field that it changed.
fn take_offer(size: Centimeters) {
  chosen.choose(size: size)
  Window.focus("size")
}

view Folding(cutout: Cutout) {
  live sheet = folding_sheet(cutout)

  <section class="folding">
    if needs_template(cutout.choices) {
      <Paper sheet={@sheet} label="A template of one wedge to cut"/>
      <p>"Fold a larger circle of thin paper, and lay this template on it."</p>
    } else {
      <Paper sheet={@sheet} label="A disc with four fold lines and one wedge to cut"/>
      <p>
        "Fold four times and cut one line"
        if not cutout.holes.is_empty() { " and a notch" }
        ". Thin paper works best."
      </p>
    }
    <div class="row">
      <button class="primary" on.click={Window.print()}><Icon name={icons.printer}/>"Print"</button>
      <button on.click={download(@sheet, "snowflake-fold-and-cut.svg")}>"Download sheet"</button>
    </div>
  </section>
}

view Whole(cutout: Cutout) {
  <section class="whole">
    <figure>
      <Paper sheet={outline_preview(cutout)} label="The flake's whole outline"/>
      if not cutout.left_out.is_empty() { <figcaption>"Pink is left out."</figcaption> }
    </figure>
    <p>
      if cutout.holes.is_empty() {
        "One closed path, {cutout.choices.size} cm across, "
      } else {
        "Seven closed paths: six holes and the {cutout.choices.size} cm outline, "
      }
      "for a cutting machine or a stencil."
    </p>
    <div class="row">
      <button on.click={download(whole_outline(cutout), "snowflake-outline.svg")}>
        "Download outline"
      </button>
    </div>
  </section>
}

view Paper(sheet: Sheet, label: Str) {
  <svg
    class="paper"
    viewBox={sheet.view_box()}
    role="img"
    aria-label={label}
    text-anchor="middle"
    stroke-linejoin="round"
  >
    for i, stroke in sheet.strokes key i {
      pen = stroke.pen
      <path
        class="{pen.name}"
        d={stroke.path}
        fill={pen.fill}
        stroke={pen.color}
        stroke-width={pen.width}
        stroke-dasharray={pen.dashes}
      />
    }
    for i, note in sheet.labels key i {
      <text x={note.at.x} y={note.at.y} font-size={note.size}>{note.text}</text>
    }
  </svg>
}
