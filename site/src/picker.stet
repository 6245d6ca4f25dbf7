// The row of designs that can be picked for a race.
import icons { Icon }
import json
import ./champion
import ./design { Design }
import ./kept
import ./picking { Source }
import ./presets { Preset }
import ./racing
import ./thumbnail { Thumbnail }
import ./wording { meters_text }
import ./workbench

pub view Picker() {
  <div class="picker" role="group" aria-label="Entrants" tabindex="-1">
    if champion.reigning is some(best) {
      distance = "{meters_text(best.centimeters)} m"
      <Choice
        source={:champion}
        seed={best.design}
        name="the champion, {best.design.nut} mg, {distance}"
      >
        <span><Icon name={icons.trophy}/>"Champion " <strong>{distance}</strong></span>
      </Choice>
    }
    <Choice source={:workbench} seed={workbench.seed} name="the workbench">"Workbench"</Choice>
    for preset in Preset.all {
      <Choice source={:preset(preset)} seed={preset.design()} name={preset.label}>
        {preset.label}
      </Choice>
    }
    for i, item in kept.all {
      <Choice
        source={:kept(item.id)}
        seed={item.design}
        name="kept design {i + 1}, {kept.describe(item)}"
      >
        <span>
          <span class="weight">"{item.design.nut} mg"</span>
          if kept.distance_of(item) is some(distance) {
            " " <strong class="distance">{distance}</strong>
          }
        </span>
      </Choice>
    }
  </div>
}

view Choice(source: Source, seed: Design, name: Str, children: view()) {
  <button
    class="plain"
    class.champion={source == :champion}
    aria-label="Race {name}"
    aria-pressed={racing.picks.has(source)}
    on.click={racing.toggle(source)}
  >
    <Thumbnail key={json.encode(seed)} seed={seed}/>
    children()
  </button>
}
