// The game that's on the table, and the shot that's in the air.
import json
import storage
import ./aim
import ./chimes
import ./progress
import ./rules/flight { Bounce, fly }
import ./rules/levels { Level }
import ./rules/playback { Frame, frame_at }
import ./rules/save
import ./rules/session { Session }
import ./rules/target { Hint, Target }

// Every tab shows the same flake in free play, so that none of them saves over another's shots.
live saved = storage.slot(
  "flake",
  "",
  from_text: read_save,
  on.outside_change: if @target is none { play_freely() },
)

// The slot keeps a copy of a save that's refused here, before it writes over it.
fn read_save(stored: Str) -> Text? {
  text = try json.try_decode<Text>(stored)
  if save.parse(text) is none { none } else { text }
}

var session: Session = Session.free_play(@saved.value)

pub live target = @session.target
pub live level = @session.level
pub live game = @session.game

// How far the last shot has been played out, or none if it's over.
pub var frame: Frame? = none

pub type Advice = hint(Hint) | off_course
pub var advice: Advice? = none

pub live is_flying = @frame is not none
pub live landed = @frame?.landed
pub live flake = @game.flake()

// The game as far as the player has seen it.
pub live shown = if @landed is some(count) { @game.partway(count) } else { @game }

// What the speck in the air has just done.
pub live latest_bounce: Bounce? = if (@landed else 0) > 0 {
  @shown.flights.last()?.bounces.last()
} else {
  none
}

// What the shot would do if it were taken now.
pub live preview = fly(@flake, aim.shot)

pub live is_over = @session.is_over()
pub live can_shoot = not @is_flying and not @is_over
pub live can_undo = not @game.flights.is_empty() or not @session.cleared.is_empty()

// If another tab has saved something that this one hasn't heard of, that stands. The move is
// dropped, and the table catches up as it does for any outside change.
fn save_flake(text: Str) {
  heard = @saved.value
  @saved.change(it => if it == heard { it = text })
}

// Everything that changes the game calls this last, since saving may lay the table afresh.
fn record_change() {
  @advice = none
  if @session.text_to_save() is some(text) { save_flake(text) }
  if @session.stars_earned() is some((level, stars)) { progress.record(level, stars) }
}

fn lay_table(session: Session) {
  stop_flying()
  @session = session
  @advice = none
  aim.wake()

  // The first shot's frost and bounces are a fair place to start from.
  if @target?.hint(@game) is some(hint) { aim.take_up(hint) }
}

pub fn play_freely() { lay_table(Session.free_play(@saved.value)) }
pub fn open_level(level: Level) { lay_table(Session.of_level(level)) }
pub fn chase(chosen: Target) { lay_table(Session.dare(chosen)) }

pub fn ask_for_hint() {
  hint = @target?.hint(@game)
  @advice = hint.map(found => Advice.hint(found)) else :off_course
  if hint is some(found) { aim.take_up(found) }
}

pub action shoot() {
  skip if running

  if not @session.shoot(aim.shot) { return }
  aim.rest()
  chimes.prepare()
  flight = @game.flights[@game.flights.size - 1]
  @frame = frame_at(flight, 0.0)
  record_change()
  start = await Window.next_frame()
  while @frame is not none {
    now = await Window.next_frame()
    @frame = frame_at(flight, (now - start) / 1000.0)
  }
}

task ring_each_bounce {
  restart on @latest_bounce

  if @latest_bounce is some(bounce) { chimes.ring(bounce) }
}

fn stop_flying() {
  shoot.stop()
  @frame = none
}

// The shot that's taken back is lined up again, ready to be adjusted.
pub fn undo() {
  if not @can_undo { return }
  stop_flying()
  if @session.undo() is some(taken_back) { aim.line_up(taken_back) }
  record_change()
}

pub fn start_over() {
  if @game.flights.is_empty() { return }
  stop_flying()
  aim.wake()
  @session.start_over()
  record_change()
}
