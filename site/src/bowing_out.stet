// Bowing out of a bar.
import icons { Icon }
import widgets/dialog
import ../../src/bar_views { BarView }
import ../../src/bars
import ./wording

// This goes at the top of the screen, so that a thumb that's after Torch or Quench can't land on
// it.
pub view BowOutButton(bar: BarView) {
  <button
    class="ghost small"
    on.click={
      is_sure = await dialog.confirm(
        "Bow out of bar {bar.number}?",
        detail: "On your turns, the game will quench your remaining sections, whatever their color. Any match still scores. You can't take this back.",
        accept: "Yes, bow out",
        is_destructive: true,
      )

      if is_sure { await Server.bars.bow_out(bar.workshop_id, bar.number) }
    }
  >
    <Icon name={icons.flag}/>
    "Bow out"
  </button>
}

pub view BowedOut(bar: BarView) {
  if wording.bowed_out(bar) is some(sentence) { <p class="bowed-out">"{sentence}."</p> }
}
