import widgets/toasts
import widgets/tooltips
import ./bench { Bench }
import ./notes { Notes }
import ./close_up { CloseUp }
import ./controls { Controls }
import ./scene { Scene }

view Page() {
  <main class="light">
    <header>
      <h1>"Spinning Seed Wings"</h1>
      <p>"Trim a maple seed and toss it. Will it whirl, flutter or dive?"</p>
    </header>
    <section class="stage dark" aria-label="Outdoors">
      <Scene/>
      <Controls/>
      <CloseUp/>
    </section>
    <div class="notebook">
      <Bench/>
      <Notes/>
    </div>
    <toasts.ToastList/>
    <tooltips.Tooltips/>
  </main>
}
