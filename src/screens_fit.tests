// No screen scrolls sideways, at any of `screen_widths`, with or without a touch screen.
import test_tabs { BrowserTab, css }
import server/scenarios
import ./main { play }
import ./phone { check_fits, screen_widths, widest_name }
import ./screens { tour_contest, tour_outside, tour_workshop, waiting_for }

with scenarios, test_tabs

fn check_each_width(tab: BrowserTab) {
  for width in screen_widths {
    tab.resize(width, 700)
    check_fits(tab, width)
  }
}

test "the screens outside a workshop fit" {
  set_time_limit(3m)
  play(() => tour_outside(each(false, true), tab => check_each_width(tab)))
}

test "a workshop's screens and questions fit, whatever the names on them" {
  set_time_limit(3m)

  // The last is all one letter to a browser, which has nowhere to break it.
  name = each(widest_name, "Wanda Wu! ".repeat(10), "\u{915}" + "\u{93e}".repeat(99))
  play(() => tour_workshop(name, each(false, true), tab => check_each_width(tab)))
}

test "the screens of a contest of six fit" {
  set_time_limit(3m)
  play(() => tour_contest(each(false, true), (tab, _) => check_each_width(tab)))
}

test "the Skip button fits, however long the name on it" {
  set_time_limit(3m)
  name = each(widest_name, "Wilhelmina".repeat(9) + " Wanda Wu!", "Wanda Wu! ".repeat(10))
  play(() => {
    tab = waiting_for(name)
    expect tab.is_visible(css("button", showing: "Skip"))
    check_each_width(tab)
  })
}
