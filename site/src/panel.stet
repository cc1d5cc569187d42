// The panel beside the house.
import icons { Icon }
import ./controls { Tool }

pub view Panel() {
  <aside>
    <hgroup>
      <h1>"A Little Farther Each Time"</h1>
      <p>"Each mouse unwinds a thread over just as much of the house as it knows."</p>
    </hgroup>
    <Tools/>
  </aside>
}

fn icon_of(tool: Tool) -> icons.Drawing {
  match tool {
    :hand => icons.armchair
    :kitten => icons.cat
  }
}

view Tools() {
  <div class="tools" role="group" aria-label="Tools">
    for tool in Tool.all {
      <button aria-pressed={tool == controls.tool} on.click={controls.choose(tool)}>
        <Icon name={icon_of(tool)}/>{tool.label}
      </button>
    }
  </div>
  <p class="hint">{controls.tool.hint}</p>
}
