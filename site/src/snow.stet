// Copies of the flake on the table drift down behind the page.
import ./paths
import ./play

const flake_count = 14

live outline = paths.outline(play.flake)

// A flake looks larger as it grows, until it fills its box. After that it's shrunk to fit.
live radius = max(200.0, paths.reach(play.flake).ceil())

pub view Snow() {
  <div class="snow" aria-hidden="true">
    for i in 0..flake_count {
      // These multiples scatter the flakes in a way that looks random, and is the same each time.
      depth = i * 5 % 7
      <svg
        viewBox="{-@radius} {-@radius} {2.0 * @radius} {2.0 * @radius}"
        style.left="{i * 37 % 97}%"
        style.width="{16 + 6 * depth}px"
        style.animation-duration="{70 - 6 * depth}s"
        style.animation-delay="{-(i * 23 % 67)}s"
      >
        <path d={@outline}/>
      </svg>
    }
  </div>
}
