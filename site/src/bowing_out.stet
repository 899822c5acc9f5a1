// Bowing out of a bar.
import ../../src/bar_views { BarView }
import ./wording

pub view BowedOut(bar: BarView) {
  if wording.bowed_out(bar) is some(sentence) { <p class="bowed-out">"{sentence}."</p> }
}
