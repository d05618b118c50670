import ./controls { Controls }
import ./help { Help }
import ./keys
import ./play
import ./table { Table }
import ./words

live status = match play.game.flights.last() {
  none => "Point to aim, then click or let go to shoot."
  some(_) if play.is_flying => ""
  some(_) if not play.can_shoot => "That's all the shots there are. Undo one, or start over."
  some(flight) => words.report(flight)
}

view Page() {
  <main on.keydown={keys.press(event)}>
    <header on.keydown={keys.keep_space(event)}>
      <h1>"Bounce a Snowflake"</h1>
      <Help/>
      <p>"Every edge that the speck hits sprouts a point, mirrored on all six sides."</p>
    </header>
    <div class="stage"><Table/></div>
    <div class="panel" on.keydown={keys.keep_space(event)}>
      <Controls/>
      <p class="report" role="status">{@status}</p>
    </div>
  </main>
}
