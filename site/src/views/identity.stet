// The open fragment's label and ware.
import icons { Icon }
import text_search
import unicode
import widgets/combobox { Combobox }
import widgets/toasts
import ../drawing/clay { Clay }
import ../rules/fragment { Fragment }
import ../rules/names { Name, name_key }
import ../state/desk
import ../state/double_click
import ../state/edits

pub view Identity(fragment: Fragment) {
  <section class="identity">
    <label>"Label" <input value="{fragment.label}" on.change={relabel(value)}/></label>
    <WareField ware={fragment.ware}/>
    <button
      class="ghost icon"
      aria-label="Delete this fragment"
      data-tip="Delete this fragment"
      on.click={if double_click.is_first_click(event) { edits.delete_current() }}
    >
      <Icon name={icons.trash_2}/>
    </button>
  </section>
}

view WareField(ware: Str) {
  var typed: Text? = none

  fn keep(text: Str) {
    @typed = none
    edits.set_ware(tidied(text) else return)
  }

  <label>
    "Ware"
    <Combobox
      aria-label="Ware"
      text={@typed else ware}
      options={wares_like(@typed else "")}
      on.input={@typed = value}
      on.pick={keep(value)}
      on.keydown.enter={if @typed is some(text) { keep(copy text) }}
      on.blur={if @typed is some(text) { keep(copy text) }}
    >
      view row(option) { {option} }
    </Combobox>
  </label>
}

fn relabel(text: Str) {
  name = tidied(text) else return
  desk.change_current(fragment => fragment.label = name)
}

fn tidied(text: Str) -> Name? {
  name = Name.of(unicode.trim(text))
  if name is none {
    toasts.show("A label or a ware needs a short name.", kind: :error)
  }

  name
}

// The wares that are in the tray, and then the well-known ones.
fn wares_like(typed: Str) -> List<Text> {
  var names = Map<Text, Text>()
  for fragment in desk.tray.fragments {
    _ = names.get_or_insert(name_key(fragment.ware), fragment.ware)
  }

  for clay in Clay.all { _ = names.get_or_insert(name_key(clay.label), clay.label) }
  names.values().filter(name => text_search.contains(name, typed))
}
