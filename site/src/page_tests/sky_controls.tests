// Changing the sky, by dragging in the picture and from the panel.
import test_tabs { BrowserTab, css, wait }
import ../hand { Handle }
import ../opening
import ../picture/layout { y_of_altitude }
import ./helpers {
  color_near, drag, frame, has_animals, height, hover_picture, open_desktop, open_ocean, skip,
  width, y_at,
}

with test_tabs

// ## Dragging

test "dragging the lamp dents the layer, and dragging a cloud lifts it" {
  set_time_limit(8m)
  tab = open_ocean(is_drawn: false)
  skip(tab, 9s)
  expect not has_animals(tab, 0.1, 170) and not has_animals(tab, 0.9, 25)

  drag(tab, (0.677, 0.2), (0.1, 0.2))
  drag(tab, (0.32, 0.13), (0.9, 0.13))
  skip(tab, 3s)
  expect has_animals(tab, 0.1, 170) and has_animals(tab, 0.9, 25)
}

test "a second finger doesn't disturb the first one's drag" {
  set_time_limit(8m)
  tab = open_ocean(is_drawn: false)
  tab.finger_down(css("canvas"), 0.7 * width, 0.2 * height)
  tab.finger_down(css("canvas"), 0.9 * width, 0.6 * height, finger: 2)
  tab.finger_up(finger: 2)
  tab.finger_move(css("canvas"), 0.3 * width, 0.2 * height)
  tab.finger_up()
  wait(frame)
  expect tab.value("Ship") == "30"
}

// The style sheet makes these an open hand, a closed one and the usual arrow.
fn cursor(tab: BrowserTab) -> Text? { tab.attribute(css("canvas"), "class") }

test "the cursor is an open hand over the ship, and a closed one while it's dragged" {
  set_time_limit(8m)
  tab = open_desktop()
  hover_picture(tab, 655.0, 165.0)
  expect cursor(tab) == "cursor-grab"

  tab.pointer_down()
  wait(frame)
  expect cursor(tab) == "cursor-grabbing"

  hover_picture(tab, 300.0, 165.0)
  tab.pointer_up()
  wait(frame)
  expect cursor(tab) == "cursor-grab" and tab.value("Ship") == "32" and tab.is_checked("Lamp")

  hover_picture(tab, 300.0, 400.0)
  expect cursor(tab) == "cursor-plain"
}

test "a touch on the ship switches its lamp, unless the browser cancels it" {
  set_time_limit(8m)
  tab = open_desktop()
  tab.finger_down(css("canvas"), 655.0, 165.0)
  tab.cancel_touch()
  wait(frame)
  expect tab.value("Ship") == "70" and tab.is_checked("Lamp")

  tab.finger_down(css("canvas"), 655.0, 165.0)
  tab.finger_up()
  wait(frame)
  expect tab.value("Ship") == "70" and not tab.is_checked("Lamp")
}

// ## The panel's controls

test "the controls change the sky" {
  set_time_limit(8m)
  tab = open_ocean()
  expect tab.texts(css(".controls > span")) == ["Waxing gibbous", "2 clouds"]
  (moon, beam) = (color_near(tab, 0.108, 0.137), color_near(tab, 0.7, y_at(15)))

  tab.type("Moon", "75")
  tab.type("Clouds", "1")
  tab.click("Lamp")
  wait(frame)
  expect tab.texts(css(".controls > span")) == ["Last quarter", "1 cloud"]
  expect not tab.is_checked("Lamp")
  expect color_near(tab, 0.108, 0.137).g < moon.g - 50
  expect color_near(tab, 0.7, y_at(15)).r < beam.r - 50

  tab.type("Ship", "20")
  wait(frame)
  hull = color_near(tab, 0.18, 0.205)
  expect hull.r > hull.b + 50
}

test "the ship's slider stays at its left end when it's put there" {
  set_time_limit(8m)
  tab = open_ocean(is_drawn: false)
  tab.press_in("Ship", "home")
  wait(frame)
  expect tab.value("Ship") == "0"
}

test "a cloud that's moved from the keyboard lifts the layer" {
  set_time_limit(8m)
  tab = open_ocean(is_drawn: false)
  skip(tab, 9s)
  expect not has_animals(tab, 0.9, 25)

  tab.press_in("Cloud's place", "end")
  for _ in 0..9 { tab.press("left") }
  skip(tab, 3s)
  expect has_animals(tab, 0.9, 25)
}

test "the cloud's slider only ever moves a cloud that's in the sky" {
  set_time_limit(8m)
  tab = open_ocean(is_drawn: false)
  tab.type("Cloud to move", "Cloud 2")
  expect tab.value("Cloud's place") == "47"

  tab.type("Clouds", "1")
  wait(frame)
  expect tab.value("Cloud's place") == "30" and tab.texts(css(".controls option")) == ["Cloud 1"]

  tab.type("Clouds", "0")
  wait(frame)
  expect tab.is_disabled("Cloud's place")
}

// Moves a thing from the panel. It returns the slider that did it, and where the thing should be.
fn move_by_panel(tab: BrowserTab, handle: Handle) -> (Text, (F64, F64)) {
  match handle {
    :moon => {
      tab.type("Moon", "23")  // That's overhead at 17:30.
      ("Moon", (0.5, F64(y_of_altitude(1))))
    }
    :ship => {
      tab.type("Ship", "40")
      ("Ship", (0.4, 0.2))
    }
    :cloud(id) => {
      tab.type("Clouds", "{id + 1}")
      wait(frame)
      tab.type("Cloud to move", "Cloud {id + 1}")
      tab.type("Cloud's place", "55")
      ("Cloud's place", (0.55, F64(y_of_altitude(opening.first_sky().clouds[id].altitude))))
    }
  }
}

test "whatever can be dragged has a slider for the keyboard, and the two agree on where it is" {
  set_time_limit(8m)
  tab = open_ocean(is_drawn: false)
  tab.click("Pause")
  var handles: List<Handle> = [:moon, :ship]
  for id in 0..opening.first_sky().clouds.size { handles.push(:cloud(id)) }

  for handle in handles {
    (slider, place) = move_by_panel(tab, handle)
    drag(tab, place, (0.94, 0.21))
    wait(frame)
    expect tab.value(slider) == if handle == :moon { "98" } else { "94" }
  }
}
