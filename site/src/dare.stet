// A dare is a link that opens someone's flake as a target.
import browser
import icons { Icon }
import router
import widgets/toasts
import ./play
import ./rules/link
import ./rules/recipe
import ./rules/target { Target }

task open_dare {
  text = router.query("dare") else return
  if link.recipe_in(text) is some(shots) and Target.from_recipe(shots) is some(target) {
    play.chase(target)
  } else {
    toasts.show("That link is damaged, so here's your own table.", kind: :warning)
  }
}

// The dare stays in the address, so that it outlasts a reload, until the player moves on.
task forget_dare {
  restart on play.target, play.level

  is_dare = play.target is not none and play.level is none
  if not is_dare and router.query("dare") is not none { router.replace("/") }
}

action copy_link() {
  skip if running

  // A shot that grew nothing makes no difference to the flake, so the friend isn't given it.
  shots =
    play.game.flights.filter(flight => not flight.buds().is_empty()).map(flight => flight.shot)
  address = "{window.origin}/?dare={link.write(recipe.write(shots))}"
  if await Clipboard.write(address) {
    toasts.show(
      "Link copied. Can they match it in {shots.size.with_noun("shot", "shots")}?",
      kind: :success,
    )
  } else {
    toasts.show("Copy this link: {address}", duration: 0s)
  }
}

pub view DareButton() {
  <button disabled={play.game.flights.is_empty()} on.click={copy_link()}>
    <Icon name={icons.link}/>"Dare a friend"
  </button>
}
