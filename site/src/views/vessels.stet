// The count of vessels, and a picture of each.
import ../rules/lengths { to_float }
import ../rules/tally { Tally, Vessel, is_eve_above_count, tallies, whole_rims }
import ../state/desk
import ../state/screen
import ./band_chart { Axis, BandChart }
import ./marking { Marking }
import ./ring { Ring }
import ./words { count_text, reason_text, vessel_diameter_text }

pub view Vessels() {
  live wares = tallies(desk.census)

  <div class="vessels">
    <Summary/>
    if desk.tray.fragments.size >= 2 { <Marking wares={@wares.map(ware => ware.name)}/> }
    if not desk.census.groups.is_empty() {
      axis = Axis.over(desk.census.groups)
      <Shelf wares={@wares}/>
      for ware in @wares {
        if not ware.vessels.is_empty() { <BandChart ware={ware} axis={axis}/> }
      }
    }
    <LeftOut/>
  </div>
}

view Summary() {
  live found = desk.census.groups.size
  live set_aside = desk.census.set_aside()
  live measured = desk.census.entries.size - desk.census.undetermined().size

  <header class="summary">
    <div>
      if @found == 0 {
        <h2>"No vessels to count yet"</h2>
        <p>"A fragment is counted once its points bound its diameter."</p>
      } else {
        <h2>
          "At least {count_text(desk.census)} {if @found == 1 { "vessel" } else { "vessels" }}"
        </h2>
        <p>
          "This is the fewest that the measurements and your marks allow. Where no mark decides, "
          "fragments are put together if they're of one ware, allow a common diameter, and fit round "
          "one rim. That's only a guess, so there may have been more vessels."
        </p>
        if @set_aside > 0 {
          <p class="set-aside">
            "{@set_aside.with_noun("mark is", "marks are")} set aside, as the measurements disagree."
          </p>
        }
        if desk.census.floor() < @found {
          <p class="cut-short">
            "There were too many groupings to try them all. The best one found has {@found} vessels, "
            "and none can have under {desk.census.floor()}."
          </p>
        }
        if is_eve_above_count(desk.census) {
          <p class="above-count">
            "The EVE is above the count"
            if desk.census.floor() < @found { "'s lower end" }
            " because the count lets a fragment take any diameter in its band, and the EVE takes its "
            "recorded one."
          </p>
        }
      }
    </div>
    <div class="totals">
      <dl>
        <div><dt>"Measured"</dt><dd>"{@measured}"</dd></div>
        <div><dt>"Undetermined"</dt><dd>"{desk.census.entries.size - @measured}"</dd></div>
        <div><dt>"Whole rims (EVE)"</dt><dd>"{whole_rims(desk.census)}"</dd></div>
      </dl>
      <p>"The EVE, or estimated vessel equivalents, is the Register's shares added up."</p>
    </div>
  </header>
}

// The vessels are drawn to one scale, on which the widest is 12rem across.
view Shelf(wares: List<Tally>) {
  live widest = to_float(desk.census.groups.map(group => group.diameter()).max() else 1.0)

  <ul class="shelf" aria-label="The vessels, to scale">
    for ware in wares {
      for vessel in ware.vessels {
        <Pot
          vessel={vessel}
          ware={ware.name}
          rems={to_float(vessel.group.diameter()) / @widest * 12.0}
        />
      }
    }
  </ul>
}

view Pot(vessel: Vessel, ware: Str, rems: F64) {
  live group = vessel.group

  <li>
    <Ring pieces={@group.pieces} diameter={@group.diameter()} style.width="{rems}rem"/>
    <strong>"{vessel.number}. {ware}"</strong>
    <small>"{vessel_diameter_text(@group.diameter())} · {@group.share()}%"</small>
  </li>
}

view LeftOut() {
  live entries = desk.census.undetermined()

  if not @entries.is_empty() {
    <section class="left-out">
      <h3>"Undetermined, and not counted"</h3>
      <ul>
        for entry in @entries key entry.fragment.id {
          :undetermined(reason) = entry.finding else continue
          <li>
            <button class="link" on.click={screen.open_fragment(entry.fragment.id)}>
              {entry.fragment.label}
            </button>
            <span>"{entry.fragment.ware}. {reason_text(reason, entry.error)}"</span>
          </li>
        }
      </ul>
    </section>
  }
}
