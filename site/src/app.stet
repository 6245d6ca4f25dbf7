import ./outdoors
import ./scene { Scene }

view Page() {
  <main>
    <section class="stage dark" aria-label="Outdoors">
      <Scene/>
      <div class="controls">
        <button class="primary" on.click={outdoors.toss()}>"Toss"</button>
      </div>
    </section>
  </main>
}
