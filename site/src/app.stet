import ./views/playfield { Playfield }
import ./views/prompt { Prompt }
import ./views/record { Record }
import ./views/scoreboard { Scoreboard }

view Page() {
  <div class="desk light">
    <header>
      <h1>"The Goose " <del>"Respects"</del> " " <ins>"Revises"</ins> " History"</h1>
    </header>
    <main>
      <section id="yard" aria-label="The yard">
        <Scoreboard/>
        <Playfield/>
        <Prompt/>
      </section>
      <section id="record" aria-label="The record"><Record/></section>
    </main>
  </div>
}
