// The view of the shelf, and its Keep button.
import icons { Icon }
import ./design { are_alike }
import ./editor
import ./keeping { Kept, has_design, shelf_size }
import ./kept
import ./messages
import ./racing
import ./thumbnail { Thumbnail }
import ./workbench

pub view Shelf() {
  live is_kept = has_design(kept.all, workbench.seed)

  // The section takes the focus from a design that's removed.
  <section class="shelf" aria-label="Shelf" tabindex="-1">
    <header>
      <h2>"Shelf " <small>"{kept.all.size}/{shelf_size}"</small></h2>
      <p role="status">{messages.on_shelf}</p>
      <button class="small keep" on.click={kept.keep(workbench.seed, racing.results else [])}>
        <Icon name={if @is_kept { icons.check } else { icons.bookmark }}/>
        if @is_kept { "Kept" } else { "Keep" }
      </button>
    </header>
    if kept.all.is_empty() {
      <p>"Keep puts a copy of your design here, to come back to."</p>
    } else {
      <ul>
        for i, item in kept.all {
          <Item place={i + 1} item={item} on.remove={kept.ask_to_remove(item)}/>
        }
      </ul>
    }
  </section>
}

view Item(place: Int, item: Kept, on.remove) {
  seed = item.design

  <li>
    <button
      class="plain choose"
      aria-label="Kept design {place}, {kept.describe(item)}"
      aria-pressed={are_alike(seed, workbench.seed)}
      on.click={editor.load(seed)}
    >
      <Thumbnail seed={seed}/>
      <span class="weight">"{seed.nut} mg"</span>
      if kept.distance_of(item) is some(distance) { <strong class="distance">{distance}</strong> }
    </button>
    <button
      class="ghost icon remove"
      aria-label="Remove kept design {place}, {seed.nut} mg"
      data-tip="Remove"
      on.click={on.remove()}
    >
      <Icon name={icons.x}/>
    </button>
  </li>
}
