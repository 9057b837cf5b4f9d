// On a touch screen, scrolling never makes a decision.
import test_tabs { BrowserTab, css, open_blank_tab, wait }
import ../office/diary { Diary, QuarterDay }
import ../office/samples { apr_12 }
import ./playing { patience_slider, price_slider, save_from_elsewhere, units_slider }
import ./reading { figures, saved_notes }

with test_tabs

fn open_phone(today: QuarterDay) -> BrowserTab {
  tab = open_blank_tab()
  tab.add_touch_screen()
  tab.resize(390, 800)
  save_from_elsewhere(tab, Diary { today })
  tab.visit("/")
  tab
}

// Puts a finger on a control, this share of the way across it, and slides it by each step in turn.
fn slide(tab: BrowserTab, target: Str, across: F64, steps: [(F64, F64)]) {
  box = tab.bounding_box(target)
  var x = box.width * across, y = box.height / 2.0
  tab.finger_down(target, x, y)
  for (right, down) in steps {
    x += right
    y += down
    tab.finger_move(target, x, y)
  }
}

// Scrolls the page by a swipe that starts on a control, once the wheel has brought that to the
// middle.
fn swipe(tab: BrowserTab, target: Str, across: F64, steps: [(F64, F64)]) {
  tab.hover(target)
  tab.scroll_by(target, 0.0, tab.bounding_box(target).y - 400.0)
  top = tab.bounding_box(css("main")).y
  slide(tab, target, across, steps)
  tab.finger_up()

  // How far it goes is up to the browser, and is less on a busy machine.
  expect tab.bounding_box(css("main")).y != top
}

// What each slider says, and then where each one's thumb is.
fn settings(tab: BrowserTab) -> List<Text> {
  tab.texts(css(".reading strong"))
    + [tab.value(price_slider), tab.value(units_slider), tab.value(patience_slider)]
}

const opening: List<Text> = ["0.3%", "0.0%", "50%", "3", "0", "50"]

test "a swipe up from a slider scrolls the page, and changes nothing" {
  set_time_limit(120s)
  tab = open_phone(apr_12)
  swipe(tab, each(patience_slider, price_slider, units_slider), 0.93, [(0.0, -200.0)])
  expect settings(tab) == opening and figures(tab)[1] == 31
  expect saved_notes(tab).is_empty() and not tab.is_visible("Apply")
}

test "dragging the patience sideways sets it, and a reload shows that" {
  set_time_limit(120s)
  tab = open_phone(apr_12)
  slide(tab, patience_slider, 0.475, [(175.0, 0.0)])
  tab.finger_up()
  expect settings(tab)[2] == "100%"
  tab.reload()
  expect settings(tab)[2] == "100%" and tab.value(patience_slider) == "100"
}

// Ways to scroll: straight, aslant, after a wobble to the side, and curving off to the side.
const scrolls: List<List<(F64, F64)>> = [
  [(0.0, -200.0)],
  [(0.0, 200.0)],
  [(-60.0, -70.0), (-30.0, -40.0)],
  [(10.0, 0.0), (0.0, -150.0)],
  [(0.0, -80.0), (-150.0, -10.0)],
]

test "no swipe that scrolls changes a setting, a draft, the save or the clock, wherever it starts" {
  set_time_limit(300s)
  target = each(
    patience_slider,
    price_slider,
    units_slider,
    "Apply",
    "Statement calls",
    css(".name", text: "Tacoma"),
    "Hold 4229",
  )
  tab = open_phone(0)
  tab.type(units_slider, "20")
  tab.type("Speed", "Slow")
  tab.click("Run")
  before = (settings(tab), tab.stored(:local, "last_stop"))
  for steps in scrolls {
    for across in [0.3, 0.9] {
      // A swipe from the left is mirrored, to keep it on the screen.
      box = tab.bounding_box(target)
      mirror = if box.x + box.width * across < 195.0 { -1.0 } else { 1.0 }
      swipe(tab, target, across, steps.map(((right, down)) => (right * mirror, down)))
      expect (settings(tab), tab.stored(:local, "last_stop")) == before
      expect saved_notes(tab).is_empty() and tab.is_visible("Pause")
    }
  }
}

type Use = tap | drag | mouse | keys

test "after a swipe, each slider is still set by a tap, a drag, the mouse and the keys" {
  set_time_limit(180s)
  (at, slider, top) =
    each((0, price_slider, "5.0%"), (1, units_slider, "5.0%"), (2, patience_slider, "100%"))
  tab = open_phone(0)
  tab.click("Run")
  swipe(tab, slider, 0.7, [(0.0, -100.0)])
  match each(Use.all) {
    :tap => {
      slide(tab, slider, 0.99, [])
      tab.finger_up()
    }
    :drag => {
      slide(tab, slider, 0.6, [(150.0, 10.0)])
      tab.finger_up()
    }
    :mouse => {
      tab.point_at(slider, tab.bounding_box(slider).width - 3.0, 8.0)
      tab.pointer_down()
      tab.pointer_up()
    }
    :keys => tab.press_in(slider, "end")
  }

  expect settings(tab)[at] == top and settings(tab)[at + 3] == tab.attribute(slider, "max")
  expect tab.is_visible(if slider == patience_slider { "Pause" } else { "Run" })
}

test "the clock pauses and the preview follows while a finger is still dragging a tolerance" {
  set_time_limit(120s)
  tab = open_phone(apr_12)
  tab.click("Run")
  slide(tab, price_slider, 0.08, [(310.0, 0.0)])
  wait(10s)
  expect tab.texts(css(".today strong, .preview strong"))
    == ["Mon, Apr 12", "Would clear 28 holds now"]
}

test "a touch that's interrupted leaves the slider as it was" {
  set_time_limit(120s)
  tab = open_phone(0)
  slide(tab, patience_slider, 0.9, [])
  tab.cancel_touch()
  expect settings(tab) == opening and saved_notes(tab).is_empty()
}
