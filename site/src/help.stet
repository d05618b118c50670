import icons { Icon }
import widgets/dialog
import ./keys { KeyList }

pub view Help() {
  var is_open = false

  <button class="icon ghost" aria-label="How to play" on.click={@is_open = true}>
    <Icon name={icons.circle_question_mark}/>
  </button>
  if @is_open {
    <dialog.Dialog aria-label="How to play" on.close={@is_open = false}>
      <h2 tabindex="-1" autofocus>"How to play"</h2>
      <p>
        "Point to aim, and click to shoot. On a touch screen, drag to aim and let go to shoot, or "
        "slide off the table to think again."
      </p>
      <p>
        "The middle third of each edge that the speck hits pops outward, on all six sides. The "
        "frost that you pick sets how tall. A hollow dot on the guide is a bounce that won't "
        "sprout, because the point would cross the outline or be too small."
      </p>
      <p>
        "In Targets, match the gold outline before your shots run out. The guide shows a wanted "
        "point in gold and a stray one in pink. A 50% match earns a star, 75% two and 100% three."
      </p>
      <KeyList/>
      <footer><button on.click={@is_open = false}>"Close"</button></footer>
    </dialog.Dialog>
  }
}
