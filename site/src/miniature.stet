// A bar's colors, small enough for a card.
import ../../share/colors { Color }

pub view Miniature(colors: [Color], ...div) {
  <div class="miniature" ...>
    for i, color in colors key i { <i class="temper-{color.name}"></i> }
  </div>
}
