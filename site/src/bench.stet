// The view of the workbench: the presets, the sheet, the nut and the figures that follow from them.
import icons { Icon }
import ./design { heaviest_nut, lightest_nut, max_holes }
import ./editor { Editor, Tool }
import ./presets { Preset }
import ./thumbnail { Thumbnail }
import ./workbench

pub view Bench() {
  <section class="bench" aria-label="Workbench">
    <div class="presets" role="group" aria-label="Seeds to start from">
      for preset in Preset.all {
        <button
          class="plain"
          aria-pressed={workbench.seed == preset.design()}
          on.click={editor.load(preset.design())}
        >
          <Thumbnail seed={preset.design()}/>
          {preset.label}
        </button>
      }
    </div>
    <Toolbar/>
    <Editor/>
    <p class="hint" role="status">
      if editor.tool == :nibble and workbench.seed.holes.size == max_holes {
        "A wing can take only {max_holes} bites. Mend some to make more."
      } else {
        {editor.tool.hint}
      }
    </p>
    <NutSlider/>
    <Figures/>
  </section>
}

view Toolbar() {
  <div class="toolbar">
    <div class="segmented" role="group" aria-label="Tool">
      for tool in Tool.all {
        <button aria-pressed={editor.tool == tool} on.click={editor.pick_up(tool)}>
          <Icon name={icon_of(tool)}/>
          {tool.label}
        </button>
      }
    </div>
    <button
      class="ghost icon end"
      aria-label="Undo"
      data-tip="Undo"
      disabled={not workbench.can_undo}
      on.click={editor.undo()}
    >
      <Icon name={icons.undo_2}/>
    </button>
    <button
      class="ghost icon"
      aria-label="Redo"
      data-tip="Redo"
      disabled={not workbench.can_redo}
      on.click={editor.redo()}
    >
      <Icon name={icons.redo_2}/>
    </button>
  </div>
}

table icon_of(tool: Tool) -> icons.Drawing {
  :shape  => icons.spline
  :nibble => icons.bug
  :mend   => icons.bandage
}

view NutSlider() {
  // A slider reports a change at each repeat of a held key, and those make one step together.
  var is_key_down = false

  fn release_key() {
    if @is_key_down { workbench.settle() }
    @is_key_down = false
  }

  <div class="nut">
    <label for="nut">"Nut"</label>
    <input
      id="nut"
      type="range"
      min={lightest_nut}
      max={heaviest_nut}
      value={workbench.seed.nut}
      on.input={workbench.weigh(value)}
      on.change={if not @is_key_down { workbench.settle() }}
      on.keydown={@is_key_down = true}
      on.keyup={release_key()}
      on.blur={release_key()}
    />
    <output for="nut">"{workbench.seed.nut} mg"</output>
  </div>
}

view Figures() {
  live balance = workbench.body.balance
  live balance_mm = @balance.x().hypot(@balance.y()) / 10.0

  <dl class="figures">
    <div>
      <dt>"Whole seed"</dt>
      <dd>"{@balance.mg().to_fixed(0)} mg"</dd>
    </div>
    <div>
      <dt>"Wing, in {workbench.body.strips.size.with_noun("strip", "strips")}"</dt>
      <dd>"{workbench.body.blade.square_mm().to_fixed(0)} mm²"</dd>
    </div>
    <div>
      <dt><span class="balance-mark"></span>"Balance point"</dt>
      <dd>"{@balance_mm.to_fixed(1)} mm " <small>"from mid-nut"</small></dd>
    </div>
  </dl>
}
