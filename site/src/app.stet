import ./table { Table }

view Page() {
  <main>
    <header>
      <h1>"Bounce a Snowflake"</h1>
      <p>"Aim the speck and shoot. Every edge it hits sprouts a point, on all six sides."</p>
    </header>
    <div class="stage"><Table/></div>
  </main>
}
