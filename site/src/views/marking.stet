// Where she chooses fragments and marks them, beside the marks that she's made.
import widgets/combobox { MultiSelect, Option }
import ../rules/fragment { Fragment }
import ../rules/marks { Kind, Mark }
import ../rules/names { name_key }
import ../state/desk
import ./mark_list { MarkList }

pub view Marking(wares: List<Text>) {
  <section class="marking" aria-label="Marks">
    <div>
      <h3>"Mark what you can see"</h3>
      <Chooser wares={wares}/>
    </div>
    <div tabindex="-1">
      <h3>"Your marks"</h3>
      if desk.census.verdicts.is_empty() {
        <p class="muted">
          "There are none yet. Mark fragments that join as the same vessel, and those whose lips or "
          "fabric tell them apart as different vessels."
        </p>
      } else {
        <MarkList verdicts={desk.census.verdicts} can_remove={true}/>
      }
    </div>
  </section>
}

fn option_of(fragment: Fragment) -> Option {
  Option { value: "{fragment.id}", label: fragment.label }
}

fn id_of(option: Option) -> Int { option.value.to_int() else panic("its value is an id") }

view Chooser(wares: List<Text>) {
  var picked: List<Option> = []
  var query = ""

  // Another tray uses the same ids for other fragments, so the label has to match too.
  live chosen = @picked.filter(option => desk.tray.find(id_of(option))?.label == option.label)
  live matches = desk.tray.fragments.filter_map(fragment => {
    if name_key(fragment.label).contains(name_key(@query)) {
      some(option_of(fragment))
    } else {
      none
    }
  })

  fn pick_ware(ware: Str) {
    for fragment in desk.tray.fragments {
      if name_key(fragment.ware) == name_key(ware) { @picked.push_unique(option_of(fragment)) }
    }
  }

  // The buttons are disabled once nothing is chosen, so they can't keep the focus.
  fn start_over() {
    @picked = []
    Window.focus("chooser")
  }

  fn mark_as(kind: Kind) {
    mark = Mark { kind, ids: @chosen.map(id_of) }
    if desk.change(tray => tray.add_mark(mark)) { start_over() }
  }

  <div id="chooser" class="stack" tabindex="-1">
    <MultiSelect
      aria-label="Fragments to mark"
      placeholder="Choose two or more fragments"
      chosen={@chosen}
      options={@matches}
      no_options="No other fragment has that label."
      on.search={@query = value}
      on.change={@picked = value}
    >
      view row(option) {
        {option.label} " "
        <small class="muted">{desk.tray.find(id_of(option))?.ware else ""}</small>
      }
    </MultiSelect>
    <div class="row wares">
      for ware in wares {
        <button class="small" on.click={pick_ware(ware)}>"All {ware}"</button>
      }
      if not @chosen.is_empty() {
        <button class="small ghost" on.click={start_over()}>
          "Clear the {@chosen.size} chosen"
        </button>
      }
    </div>
    <div class="row">
      for kind in Kind.all {
        <button class="primary" disabled={@chosen.size < 2} on.click={mark_as(kind)}>
          {kind.label}
        </button>
      }
    </div>
    <small class="muted">"“Different vessels” means that no two of them are one."</small>
  </div>
}
