// The panel beside the house.
import icons { Icon }
import ./commands { Pace }
import ./house { most_boxes }
import ./news
import ./orders
import ./portrait { Portrait }
import ./tools { Tool }

pub view Panel() {
  <aside>
    <hgroup>
      <h1>"A Little Farther Each Time"</h1>
      <p>"Each mouse unwinds a thread over just as much of the house as it knows."</p>
    </hgroup>
    <Tools/>
    if news.followed is some(mouse) { <Followed mouse={mouse}/> }
    <Ledger/>
    <Paces/>
  </aside>
}

fn icon_of(tool: Tool) -> icons.Drawing {
  match tool {
    :hand => icons.armchair
    :crumbs => icons.cookie
    :kitten => icons.cat
    :follow => icons.rat
    :box => icons.package_open
  }
}

view Tools() {
  <div class="tools" role="group" aria-label="Tools">
    for tool in Tool.all {
      <button
        data-tip="Shortcut"
        data-tip-keys={tool.key}
        aria-pressed={tool == tools.chosen}
        on.click={tools.choose(tool)}
      >
        <Icon name={icon_of(tool)}/>{tool.label}
      </button>
    }
    <p class="boxes" role="status">"{news.box_count.with_noun("box", "boxes")} of {most_boxes}"</p>
    <button
      class="put-back"
      data-tip="Shortcut"
      data-tip-keys="U"
      disabled={not news.has_taken_box}
      on.click={orders.give(:put_back)}
    >
      <Icon name={icons.undo_2}/>"Put back"
    </button>
  </div>
  <p class="hint">{tools.chosen.hint}</p>
}

view Paces() {
  <div class="segmented paces" role="group" aria-label="Pace">
    for pace in Pace.all {
      <button aria-pressed={pace == commands.pace} on.click={commands.set_pace(pace)}>
        {pace.label}
      </button>
    }
  </div>
}

view Followed(mouse: Portrait) {
  <section class="followed" aria-label="The mouse that you're following">
    <h2>{mouse.name}</h2>
    <button
      class="ghost icon small"
      aria-label="Stop following"
      on.click={orders.give(:stop_following)}
    >
      <Icon name={icons.x}/>
    </button>
    <p>{mouse.doing}</p>
    <dl>
      <Figure label="Outings" amount={mouse.outings}/>
      <Figure label="Tiles it dares go" amount={mouse.dares}/>
      <Figure label="Tiles it knows" amount={mouse.knows}/>
      <Figure label="Out of date (in red)" amount={mouse.out_of_date}/>
    </dl>
  </section>
}

view Ledger() {
  live tally = news.crumbs

  <section class="ledger" aria-label="Crumbs dropped">
    <h2>{@tally.dropped.with_noun("crumb", "crumbs")}</h2>
    <dl>
      <Figure label="On the floor" amount={@tally.on_floor}/>
      <Figure label="Carried" amount={@tally.carried}/>
      <Figure label="Hoarded" amount={@tally.hoarded}/>
      <Figure label="Eaten" amount={@tally.eaten}/>
    </dl>
  </section>
}

view Figure(label: Str, amount: Int) {
  <div><dt>{label}</dt><dd>{amount.with_commas()}</dd></div>
}
