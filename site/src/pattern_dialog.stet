// The dialog that shows a flake's cutting patterns, to print or download.
import icons { Icon }
import widgets/dialog
import ./chosen { ChoiceFields }
import ./pattern
import ./rules/cutout { Cutout }
import ./rules/game { Game }
import ./sheet { Sheet }

pub var is_open = false

fn download(sheet: Sheet, name: Str) {
  Files.download(Files.from_bytes(name, "image/svg+xml", sheet.svg()))
}

pub view PatternButton() {
  <button on.click={@is_open = true}><Icon name={icons.scissors}/>"Cutting pattern"</button>
}

pub view PatternDialog(game: Game) {
  live cutout = Cutout(game, chosen.current)

  <dialog.Dialog class="patterns" aria-label="Cutting pattern" on.close={@is_open = false}>
    <header>
      <h2>"Cut it out of paper"</h2>
      <button class="icon ghost" aria-label="Close" on.click={@is_open = false}>
        <Icon name={icons.x}/>
      </button>
    </header>
    <div class="options"><ChoiceFields/></div>
    <div class="sheets">
      <Folding cutout={@cutout}/>
      <Whole cutout={@cutout}/>
    </div>
  </dialog.Dialog>
}

view Folding(cutout: Cutout) {
  live sheet = pattern.folding_sheet(cutout)

  <section class="folding">
    if pattern.needs_template(cutout.choices) {
      <Paper sheet={@sheet} label="A template of one wedge to cut"/>
      <p>"Fold a larger circle of thin paper, and lay this template on it."</p>
    } else {
      <Paper sheet={@sheet} label="A disc with four fold lines and one wedge to cut"/>
      <p>"Fold four times and cut one line. Thin paper works best."</p>
    }
    <div class="row">
      <button class="primary" on.click={Window.print()}><Icon name={icons.printer}/>"Print"</button>
      <button on.click={download(@sheet, "snowflake-fold-and-cut.svg")}>"Download sheet"</button>
    </div>
  </section>
}

view Whole(cutout: Cutout) {
  live sheet = pattern.whole_outline(cutout)

  <section class="whole">
    <Paper sheet={@sheet} label="The flake's whole outline"/>
    <p>"One closed path, {cutout.choices.size} cm across, for a cutting machine or a stencil."</p>
    <div class="row">
      <button on.click={download(@sheet, "snowflake-outline.svg")}>"Download outline"</button>
    </div>
  </section>
}

view Paper(sheet: Sheet, label: Str) {
  <svg
    class="paper"
    viewBox={sheet.view_box()}
    role="img"
    aria-label={label}
    text-anchor="middle"
    stroke-linejoin="round"
  >
    for i, stroke in sheet.strokes key i {
      pen = stroke.pen
      <path
        class="{pen.name}"
        d={stroke.path}
        fill={pen.fill}
        stroke={pen.color}
        stroke-width={pen.width}
        stroke-dasharray={pen.dashes}
      />
    }
    for i, note in sheet.labels key i {
      <text x={note.at.x} y={note.at.y} font-size={note.size}>{note.text}</text>
    }
  </svg>
}
