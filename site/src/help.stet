// The button that explains the page, and its dialog.
import icons { Icon }
import widgets/dialog
import widgets/shortcuts
import ./keys

pub view Help() {
  var is_open = false

  <button
    class="ghost icon"
    aria-label="How it works"
    data-tip="How it works"
    on.click={@is_open = true}
  >
    <Icon name={icons.info}/>
  </button>
  if @is_open {
    <dialog.Dialog class="help" aria-label="Why a seed whirls" on.close={@is_open = false}>
      <div class="row">
        <h2>"Why a seed whirls"</h2>
        <button class="end" on.click={@is_open = false}>"Close"</button>
      </div>
      <Explanation/>
      <h3>"Keys"</h3>
      <shortcuts.Sheet commands={keys.commands}/>
      <p>"Tab to a dot on the wing, or to the nibbling ring, and the arrow keys move it."</p>
    </dialog.Dialog>
  }
}

view Explanation() {
  <p>
    "Nothing here tells a seed to spin. Its wing is divided into strips 4 mm wide, and the air’s "
    "push on each is worked out thousands of times for every second of flight. When the seed "
    "balances close to its nut and its front edge, those pushes drive the wing around."
  </p>
  <p>"A fall is named from how the seed has just been turning, and colors its ribbon."</p>
  <dl class="falls">
    <dt class="count whirl">"Whirl"</dt>
    <dd>"The wing sweeps around like a rotor, much faster than it tumbles."</dd>
    <dt class="count flutter">"Flutter"</dt>
    <dd>"It rocks, or rolls over and over. Try a lighter nut."</dd>
    <dt class="count dive">"Dive"</dt>
    <dd>"It hardly turns, or the wing trails above the nut. Try a heavy nut on a thin wing."</dd>
  </dl>
  <p>
    "In a race, each design drops twelve seeds from 3 m into the same breeze, facing the same "
    "twelve ways. So a design always gets the same distance, which is its seeds’ mean."
  </p>
  <p>
    "Seeds are drawn 4½ times life size, and Slow is a third of real time. Every figure is in the "
    "seed’s own size and time."
  </p>
}
