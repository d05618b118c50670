import widgets/tabs
import widgets/toasts
import ./chimes { SoundButton }
import ./chosen
import ./controls { Controls }
import ./dare { DareButton }
import ./double_click
import ./help { Help }
import ./keys
import ./pattern_dialog { PatternButton, PatternDialog }
import ./play
import ./progress
import ./rules/session { Session }
import ./snow { Snow }
import ./table { Table }
import ./targets { LevelPicker, Result, Scoreboard }
import ./words

// Whatever the player does, playing a target or a dare never changes the saved flake, or the
// one that was swept away.
claim before play.save_flake(text) {
  any Session.text_to_save returned wanted { wanted == text }
}

// Stars are only recorded for the level that they were earned on.
claim before progress.record(level, stars) {
  any Session.stars_earned returned earned { earned == (level, stars) }
}

// Only these four write to storage, and each writes just its own slot.
claim never uses Storage.set except [play.save_flake, progress.record, chimes.toggle, chosen.choose]

table Mode | label: Str {
  free     | "Free play"
  targets  | "Targets"
}

live mode = if play.target is none { Mode.free } else { Mode.targets }

fn switch_to(chosen: Mode) {
  if chosen == @mode { return }
  if chosen == :free { play.play_freely() } else { play.open_level(progress.first_unfinished()) }
}

fn status() -> Text {
  if play.is_flying { return "" }
  if play.advice is some(:hint(hint)) { return words.hint(hint) }
  if play.advice is some(:off_course) {
    return "Hints follow one route, and you've left it. Undo a shot and ask again."
  }

  if @mode == :free and play.is_over {
    return "That's all the shots there are. Undo one, or start over."
  }

  if play.game.flights.last() is some(flight) { return words.report(flight) }
  if @mode == :targets {
    return "Match the gold outline. As you aim, wanted points glow gold and strays turn pink."
  }

  "Point to aim, then click or let go to shoot."
}

view Page() {
  <main
    class.has-pattern={pattern_dialog.is_open}
    class.chasing={@mode == :targets}
    on.keydown={keys.press(event)}
    on.pointerup={double_click.remember_click(event)}
  >
    <Snow/>
    <header>
      <h1>"Bounce a Snowflake"</h1>
      <SoundButton/>
      <Help/>
      <p>"Every edge that the speck hits sprouts a point, mirrored on all six sides."</p>
    </header>
    <div class="stage">
      <Table/>
      if play.target is some(target) and play.is_over and not play.is_flying {
        <Result score={target.score(play.game)}/>
      }
    </div>
    <div class="panel"><Panel/></div>
    if pattern_dialog.is_open { <PatternDialog game={play.game}/> }
    <toasts.ToastList/>
  </main>
}

view Panel() {
  <tabs.Tabs
    id="mode"
    aria-label="Way to play"
    items={Mode.all}
    selected={@mode}
    on.select={switch_to(value)}
    on.keydown={keys.keep_arrows(event)}
  >
    view label(choice) { {choice.label} }
  </tabs.Tabs>
  <tabs.Panel id="mode" class="mode">
    if play.target is some(target) { <Scoreboard target={target}/> }
    <Controls/>
    <p class="report" role="status">{status()}</p>
    if @mode == :targets { <LevelPicker/> } else { <Keepsakes/> }
  </tabs.Panel>
}

view Keepsakes() {
  <dl class="figures">
    <div><dt>"Shots"</dt><dd>"{play.game.flights.size}"</dd></div>
    <div><dt>"Edges"</dt><dd>{play.shown.flake().outline.edges.size.with_commas()}</dd></div>
  </dl>
  <div class="keepsakes"><PatternButton/><DareButton/></div>
}
