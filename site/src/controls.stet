// The controls for lining up a shot, taking it and taking it back.
import icons { Icon }
import ./aim
import ./keys
import ./play
import ./rules/bud { Frost }
import ./rules/shot { most_bounces }

pub view Controls() {
  <div class="controls">
    <FrostPicker/>
    <Sliders/>
    <div class="actions">
      <button class="primary" aria-disabled={not play.can_shoot} on.click={play.shoot()}>
        "Shoot"
      </button>
      <button disabled={not play.can_undo} on.click={play.undo()}>
        <Icon name={icons.undo_2}/>"Undo"
      </button>
      <button disabled={play.game.flights.is_empty()} on.click={play.start_over()}>
        <Icon name={icons.hexagon}/>"Start over"
      </button>
    </div>
  </div>
}

view FrostPicker() {
  <div class="frosts" role="group" aria-label="Frost">
    for frost in Frost.all {
      <button aria-pressed={frost == aim.shot.frost} on.click={aim.choose_frost(frost)}>
        <svg viewBox="-1 -28 32 30" aria-hidden="true">
          <path d="M0 0H10L15 {-8.66 * F64(frost.rise)}L20 0H30"/>
        </svg>
        {frost.label}
      </button>
    }
  </div>
}

view Sliders() {
  <div class="sliders" on.keydown={keys.keep_arrows(event)}>
    <label for="bounces">"Bounces"</label>
    <input
      id="bounces"
      type="range"
      min="1"
      max={most_bounces}
      value={Int(aim.shot.bounces)}
      on.input={aim.choose_bounces(value)}
    />
    <span class="reading">"{aim.shot.bounces}"</span>
    <label for="aim">"Aim"</label>
    <div class="nudges">
      <button class="icon ghost" aria-label="Nudge left" on.click={aim.turn(-2)}>
        <Icon name={icons.chevron_left}/>
      </button>
      <input
        id="aim"
        type="range"
        min="0"
        max="359.9"
        step="0.1"
        value={aim.shot.degrees()}
        on.input={aim.point_at(value)}
      />
      <button class="icon ghost" aria-label="Nudge right" on.click={aim.turn(2)}>
        <Icon name={icons.chevron_right}/>
      </button>
    </div>
    <span class="reading">"{aim.shot.degrees().to_fixed(1)}°"</span>
  </div>
}
