// The buttons that make a move, and what each would do.
import icons { Icon }
import widgets/dialog
import ../../share/steel { Move }
import ../../src/bar_views { BarView }
import ../../src/bars
import ./later { Later }
import ./wording
import ./your_turn { is_your_turn }

// A player may aim while they wait, to plan ahead.
pub view Controls(bar: BarView, aim: Int?, on.move) {
  <div class="controls">
    if aim is some(position) {
      section = bar.sections[position]
      <Forecast bar={bar} position={position}/>
      <div class="row">
        if bar.players[section.seat].is_you and not section.steel.is_quenched {
          <button
            class="quench"
            disabled={not is_your_turn(bar)}
            on.click={
              if await is_sure_of_quench(bar, position) {
                await send(bar, :quench(position))
                await on.move()
              }
            }
          >
            <Icon name={icons.droplet}/>
            "Quench section {position + 1}"
          </button>
        }
        <button
          class="primary"
          disabled={not is_your_turn(bar)}
          on.click={
            await send(bar, :torch(position))
            await on.move()
          }
        >
          <Icon name={icons.flame}/>
          "Torch section {position + 1}"
        </button>
      </div>
    } else {
      <p class="goals">{wording.goals(bar)}</p>
      <p class="muted">
        if is_your_turn(bar) {
          "Pick any section to torch, or one of your own to quench."
        } else {
          "While you wait, pick a section to see what a torch would do."
        }
      </p>
    }
  </div>
}

fn send(bar: BarView, move: Move) {
  await Server.bars.play(bar.workshop_id, bar.number, bar.history.size, move)
}

// Quenching at the wrong color is allowed, but it's more often a slip than a bluff.
fn is_sure_of_quench(bar: BarView, position: Int) -> Bool {
  section = bar.sections[position]
  wanted = section.wanted else return true
  if wanted == section.steel.color() { return true }
  await dialog.confirm(
    "Quench it at {section.steel.color().name}?",
    detail: "You want {wanted.name} in section {position + 1}, so it wouldn't score.",
    accept: "Quench anyway",
    is_destructive: true,
  )
}

// Lists each section that a torch would warm.
view Forecast(bar: BarView, position: Int) {
  live torched = steel.after_move(bar.sections.map(it => it.steel), :torch(position))

  <div class="forecast">
    if @torched == bar.sections.map(it => it.steel) {
      <p class="muted">"A torch there would change nothing."</p>
    } else {
      <small class="muted">"If you torch it"</small>
      <ul>
        for i, section in bar.sections key i {
          if @torched[i] == section.steel { continue }
          color = @torched[i].color()
          <li class="temper-{color.name}">
            <span class="muted">"Section {i + 1}: "</span>
            "{section.steel.heat} → {@torched[i].heat} {color.name}"
            if section.wanted == section.steel.color() and section.wanted != color {
              <strong class="danger">" (past your color)"</strong>
            } else if section.wanted == color {
              <strong class="success">" (your color)"</strong>
            }
          </li>
        }
      </ul>
    }
  </div>
}

// Appears once the player with the torch has had their time to think.
pub view SkipButton(bar: BarView) {
  holder = bar.players[bar.seat]

  if not holder.is_you and not holder.has_bowed_out {
    <Later wait={bar.time_to_think}>
      <button class="holds-name" on.click={await send(bar, :skip)}>
        <Icon name={icons.skip_forward}/>
        "Skip {holder.name}'s turn"
      </button>
    </Later>
  }
}
