import widgets/dialog
import widgets/tabs
import widgets/toasts
import widgets/tooltips
import ./achieved
import ./awards
import ./challenges { Challenge }
import ./sky { Sky }
import ./trophies { Trophies }
import ./bench { Bench }
import ./distances
import ./racing
import ./help { Help }
import ./kept
import ./keys
import ./meadow { Meadow }
import ./notes { Notes }
import ./close_up { CloseUp }
import ./controls { Controls, RaceControls }
import ./outdoors
import ./race { Race }
import ./results { Results }
import ./scene { Scene }
import ./shelf { Shelf }

// Only the scene moves a seed once it has been thrown, so no edit can.
claim never uses Sky.tick except [scene.Scene]

// Only the Start button replaces a race, so no edit can.
claim never uses Race.new except [controls.start_and_watch]

// Only a race or Keep writes a distance, so no toss or edit can.
claim never uses distances.write except [racing.run, kept.keep]

// A kept design goes only when the person has said so.
claim before kept.remove(_) { dialog.confirm returned true }

live judge = awards.judge()

view Page() {
  <main class="light" on.keydown={keys.press(event)}>
    <header>
      <h1>"Spinning Seed Wings"</h1>
      <Help/>
      <p>"Trim a maple seed and toss it. Will it whirl, flutter or dive?"</p>
    </header>
    <section id="stage" class="stage dark" aria-label="Outdoors">
      if outdoors.setting == :trees {
        <Scene/>
        <Controls/>
        <CloseUp/>
      } else {
        <Meadow/>
        <Results/>
        <RaceControls/>
      }
    </section>
    <div class="notebook">
      <Bench/>
      <button class="toss from-bench" on.click={toss_and_watch()}>"Toss and watch"</button>
      <Shelf/>
      <Journal/>
    </div>
    <dialog.ConfirmDialog/>
    <toasts.ToastList/>
    <tooltips.Tooltips/>
  </main>
}

// On a phone, the scene has been scrolled out of sight by the time that a wing is edited.
fn toss_and_watch() {
  outdoors.toss()
  Window.scroll_to("stage")
}

type Chapter = notes | challenges

view Journal() {
  var open = Chapter.notes

  <div class="journal">
    <tabs.Tabs
      id="journal"
      aria-label="Journal"
      items={Chapter.all}
      selected={@open}
      on.select={@open = value}
    >
      view label(chapter) {
        match chapter {
          :notes => "Field notes"
          :challenges => "Challenges {achieved.all.size}/{Challenge.all.size}"
        }
      }
    </tabs.Tabs>
    <tabs.Panel id="journal">
      match @open {
        :notes => <Notes/>
        :challenges => <Trophies/>
      }
    </tabs.Panel>
  </div>
}
