import ./rules/board { Board }
import ./views/farmyard { Farmyard }

view Page() {
  <div class="desk light">
    <header>
      <h1>"The Goose " <del>"Respects"</del> " " <ins>"Revises"</ins> " History"</h1>
    </header>
    <main>
      <section id="yard" aria-label="The yard">
        <Farmyard board={Board(:rickyard)} label="The yard"/>
      </section>
    </main>
  </div>
}
