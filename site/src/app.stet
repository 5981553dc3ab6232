import ./state/comparison
import ./views/heckler { Heckler }
import ./views/histories { Histories }
import ./views/playfield { Playfield }
import ./views/prompt { Prompt }
import ./views/record { Record }
import ./views/scoreboard { Scoreboard }

view Page() {
  <div class="desk light">
    <header>
      <h1>"The Goose " <del>"Respects"</del> " " <ins>"Revises"</ins> " History"</h1>
    </header>
    <main>
      <section id="yard" aria-label="The yard">
        <Scoreboard/>
        <Playfield/>
        <Prompt/>
      </section>
      <section id="record" aria-label="The record"><Record/></section>
      <section id="margin" aria-label="The margin">
        <div class="voice"><Heckler/></div>
        if comparison.revision is some(revision) { <Histories revision={revision}/> }
      </section>
    </main>
  </div>
}
