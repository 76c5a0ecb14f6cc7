import widgets/toasts
import ./grid { Grid }
import ./inspector { Inspector }
import ./transport { Transport }

view Page() {
  <div class="page dark">
    <header class="masthead">
      <h1>"Except the " <em>"Sixth"</em> " Time"</h1>
      <p class="hint">
        "Write one bar. Give its hits conditions. Hear the long piece that follows."
      </p>
    </header>
    <main>
      <div class="column">
        <section class="panel" aria-label="Sequencer">
          <Transport/>
          <Grid/>
        </section>
      </div>
      <div class="column">
        <Inspector/>
      </div>
    </main>
    <toasts.ToastList/>
  </div>
}
