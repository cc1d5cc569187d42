// The panel beside the house.
import icons { Icon }
import ./controls { Tool }
import ./news

pub view Panel() {
  <aside>
    <hgroup>
      <h1>"A Little Farther Each Time"</h1>
      <p>"Each mouse unwinds a thread over just as much of the house as it knows."</p>
    </hgroup>
    <Tools/>
    <Ledger/>
  </aside>
}

fn icon_of(tool: Tool) -> icons.Drawing {
  match tool {
    :hand => icons.armchair
    :crumbs => icons.cookie
    :kitten => icons.cat
  }
}

view Tools() {
  <div class="tools" role="group" aria-label="Tools">
    for tool in Tool.all {
      <button aria-pressed={tool == controls.tool} on.click={controls.choose(tool)}>
        <Icon name={icon_of(tool)}/>{tool.label}
      </button>
    }
  </div>
  <p class="hint">{controls.tool.hint}</p>
}

view Ledger() {
  live tally = news.crumbs

  <section class="ledger" aria-label="Crumbs dropped">
    <h2>{@tally.dropped.with_noun("crumb", "crumbs")}</h2>
    <dl>
      <Figure label="On the floor" amount={@tally.on_floor}/>
      <Figure label="Carried" amount={@tally.carried}/>
      <Figure label="Hoarded" amount={@tally.hoarded}/>
      <Figure label="Eaten" amount={@tally.eaten}/>
    </dl>
  </section>
}

view Figure(label: Str, amount: Int) {
  <div><dt>{label}</dt><dd>{amount.with_commas()}</dd></div>
}
