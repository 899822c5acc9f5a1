// The drawing of a bar. Each section has its steel, a gauge of its heat, and its owner's tag.
import browser { document, window }
import icons { Icon }
import notices
import ../../share/colors { Color }
import ../../share/names
import ../../share/steel { Move, Section }
import ../../src/bar_views { BarView, SectionView }

// `moves` are those to draw, so that a replay can stop part of the way. If `aim` is a section, the
// gauges show what a torch there would add.
pub view SteelBar(
  bar: BarView,
  moves: [Move],
  aim: Int? = none,
  can_aim: Bool = false,
  on.aim: Int,
) {
  live now = steel.replay(bar.sections.size, moves)
  live next = if aim is some(position) {
    steel.after_move(@now, :torch(position))
  } else {
    copy @now
  }

  // On a phone a message lifts the pinned buttons, which could then hide the picked section.
  // Someone who has scrolled away from it is left where they are.
  task keep_aim_in_view {
    restart on notices.all

    if notices.all.is_empty() { return }
    await next_draw()
    position = aim else return
    if not has_pinned_controls() { return }
    picked = document.get_element_by_id("section-{position}") else return
    box = picked.get_bounding_client_rect()
    if box.bottom > 0.0 and box.top < F64(Window.size().1) { Window.scroll_into_view(picked.id) }
  }

  <div class="steel-bar" role={if can_aim { "radiogroup" } else { "group" }} aria-label="The bar">
    <Bands/>
    for position, section in bar.sections key position {
      owner = bar.players[section.seat]
      <label
        id="section-{position}"
        class="section"
        class.yours={owner.is_you}
        class.aimed={aim == position}
      >
        if can_aim {
          <input
            type="radio"
            name="aim"
            class="sr-only"
            data-never-store=""
            aria-label="Section {position + 1}"
            aria-describedby="steel-{position} tag-{position}"
            checked={aim == position}
            on.change={on.aim(position)}
            on.click={Window.scroll_into_view("section-{position}")}
          />
        }
        <Gauge heat={@now[position].heat} coming={@next[position].heat} wanted={section.wanted}/>
        <Steel
          position={position}
          section={@now[position]}
          is_torched={moves.last() == Move.torch(position)}
        />
        <span class="tag" id="tag-{position}">
          <Owner position={position} label={if owner.is_you { "You" } else { owner.name }}/>
          <Wanted wanted={section.wanted} section={@now[position]}/>
        </span>
      </label>
    }
  </div>
}

// site/phone.css decides that.
fn has_pinned_controls() -> Bool {
  style = window.get_computed_style(document.document_element)
  style.get_property_value("--has-pinned-controls") == "yes"
}

// A long name is cut short, but not the number that tells it from a namesake's.
view Owner(position: Int, label: Str) {
  (name, number) = names.split_number(label)

  <span class="owner">
    <span class="cut-short"><b>{position + 1}</b>" {name}"</span>
    if not number.is_empty() { <span class="namesake">{number}</span> }
  </span>
}

// The heats that a gauge has a notch for in this band.
fn notches(color: Color) -> List<Int> {
  lowest = max(1, color.coolest)
  List.filled_by((color.hottest() else lowest + 1) - lowest + 1, i => lowest + i)
}

// The posted bands, which line up with the gauges.
view Bands() {
  <div class="bands">
    <span class="gauge">
      for color in Color.all {
        <span class="band temper-{color.name}" style.flex-grow={notches(color).size}>
          <span>{color.label}</span>
          <span class="number">" {color.band()}"</span>
        </span>
      }
    </span>
  </div>
}

view Gauge(heat: Int, coming: Int, wanted: Color?) {
  <span class="gauge" aria-hidden="true">
    for color in Color.all {
      <span
        class="band temper-{color.name}"
        class.goal={wanted == color}
        style.flex-grow={notches(color).size}
      >
        for notch in notches(color) {
          <i class.reached={notch <= heat} class.coming={heat < notch <= coming}></i>
        }
      </span>
    }
  </span>
}

view Steel(position: Int, section: Section, is_torched: Bool) {
  <span
    id="steel-{position}"
    class="steel temper-{section.color().name}"
    class.quenched={section.is_quenched}
    class.torched={is_torched}
  >
    <span class="heat">{section.heat}</span>
    <span class="color">" {section.color().label}"</span>
    if section.is_quenched {
      <span class="seal"><Icon name={icons.droplet}/><span class="sr-only">" quenched"</span></span>
    } else if is_torched {
      <span class="seal flame"><Icon name={icons.flame}/></span>
    }
  </span>
}

view Wanted(wanted: Color?, section: Section) {
  if wanted is some(goal) {
    is_matched = section.color() == goal
    is_missed = not is_matched and (section.is_quenched or section.heat > goal.coolest)
    <span class="wanted temper-{goal.name}" class.matched={is_matched} class.missed={is_missed}>
      <Icon
        name={if is_matched { icons.check } else if is_missed { icons.x } else { icons.target }}
      />
      <span class="sr-only">"Wants "</span>
      {goal.label}
    </span>
  } else {
    <span class="wanted secret">"Secret"</span>
  }
}
