// The keyboard's shortcuts.
import browser
import widgets/shortcuts { Command }
import ./aim
import ./play
import ./rules/bud { Frost }

type Order = turn(tenths: Int) | add_bounces(Int) | choose(Frost) | shoot | undo

// As a constant, this would stop app.stet's claims from being proved.
live commands: List<Command<Order>> = [
  Command { id: :turn(-10), label: "Aim left", keys: "left" },
  Command { id: :turn(10), label: "Aim right", keys: "right" },
  Command { id: :turn(-1), label: "Aim a hair left", keys: "shift+left" },
  Command { id: :turn(1), label: "Aim a hair right", keys: "shift+right" },
  Command { id: :add_bounces(1), label: "More bounces", keys: "up" },
  Command { id: :add_bounces(-1), label: "Fewer bounces", keys: "down" },
  Command { id: :choose(:plate), label: "Plate", keys: "1" },
  Command { id: :choose(:star), label: "Star", keys: "2" },
  Command { id: :choose(:needle), label: "Needle", keys: "3" },
  Command { id: :shoot, label: "Shoot", keys: "space" },
  Command { id: :undo, label: "Undo", keys: "mod+z" },
]

var listener = shortcuts.Listener()

fn is_on_a_button() -> Bool {
  window.document.active_element?.matches("button:enabled") else false
}

pub fn press(event: KeyEvent) {
  // A button has its own use for Space.
  if event.key == " " and is_on_a_button() { return }
  order = @listener.press(event, @commands) else return
  match order {
    :turn(tenths) => aim.turn(tenths)
    :add_bounces(count) => aim.choose_bounces(aim.shot.bounces + count)
    :choose(frost) => aim.choose_frost(frost)
    :shoot => if not event.repeat { play.shoot() }
    :undo => if not event.repeat { play.undo() }
  }
}

// Sliders and tabs have their own use for the arrows.
pub fn keep_arrows(event: KeyEvent) {
  if event.key.starts_with("Arrow") { event.stop_propagation() }
}

pub view KeyList() { <shortcuts.Sheet commands={@commands}/> }
