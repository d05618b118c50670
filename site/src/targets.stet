// The views for chasing a target: the score so far, the result, and the choice of levels.
import ./double_click { ResultButton }
import ./paths
import ./pattern_dialog { PatternButton }
import ./play
import ./progress
import ./rules/levels { Level }
import ./rules/score { Score, Stars }
import ./rules/target { Target }
import ./words

pub view Scoreboard(target: Target) {
  <div class="scoreboard">
    <div>
      <h2>{play.level?.title else "A friend's flake"}</h2>
      <p class="tally">{words.tally(target.score(play.shown))}</p>
    </div>
    <p class="shots">"{play.game.shots_left().with_noun("shot", "shots")} left"</p>
    <button class="small" disabled={not play.can_shoot} on.click={play.ask_for_hint()}>
      "Hint"
    </button>
    <p class="forecast">
      if play.can_shoot { {words.forecast(target, play.preview)} }
    </p>
  </div>
}

table verdict(stars: Stars) -> Str {
  3 => "A perfect match"
  2 => "Very nearly"
  1 => "A family likeness"
  0 => "No two are alike"
}

pub view Result(score: Score) {
  live next = play.level?.next()

  <section class="result" role="status" aria-label="Result">
    <StarRow stars={score.stars()}/>
    <h2>{verdict(score.stars())}</h2>
    <p>"{score.percent()}% match"</p>
    if not score.is_exact() {
      <ResultButton label="Try again" on.press={play.start_over()}/>
    } else if @next is some(next) {
      <ResultButton label="Next target" on.press={play.open_level(next)}/>
    } else {
      <ResultButton label="Grow your own" on.press={play.play_freely()}/>
    }
    if score.is_exact() { <div class="keepsake"><PatternButton/></div> }
  </section>
}

pub view LevelPicker() {
  <div class="levels" role="group" aria-label="Choose a target">
    for level in Level.all { <LevelButton level={level}/> }
  </div>
}

view LevelButton(level: Level) {
  live outline = paths.outline(level.target().flake())

  <button
    class="plain"
    aria-label="{level.title}, {progress.stars(level)} of 3 stars"
    aria-current={play.level == level}
    on.click={if play.level != level { play.open_level(level) }}
  >
    <svg viewBox="-185 -185 370 370" aria-hidden="true"><path d={@outline}/></svg>
    <StarRow stars={progress.stars(level)}/>
  </button>
}

view StarRow(stars: Stars) {
  <span class="stars" role="img" aria-label="{stars} of 3 stars">
    for place in 1..=3 { <span class.earned={place <= stars}>"★"</span> }
  </span>
}
