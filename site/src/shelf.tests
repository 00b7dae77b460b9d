import random
import test_tabs { BrowserTab, css, open_tab }
import ./page_helpers { Silence, drawn_call, place, press_all, set_up }
import ./speaker { Speaker }

with test_tabs, Speaker = Silence {}

// Goes from the list to a new plate with this name.
fn add_plate(tab: BrowserTab, name: Str) {
  set_up(tab, 2, 3)
  tab.type("Plate name", name)
  tab.click("Begin sounding")
}

fn pick(tab: BrowserTab, name: Str) {
  if tab.is_visible("All plates") { tab.click("All plates") }
  tab.click(css("strong", text: name))
}

// The open plate's name, or none on the list.
fn shown(tab: BrowserTab) -> Text? { tab.texts(css(".plate-bar h1")).first() }

test "a tab that came up on a plate is on it after a reload, though another has opened a different one" {
  set_time_limit(120s)
  earlier = open_tab("/")
  add_plate(earlier, "One")
  press_all(earlier, "111.")
  earlier.click("All plates")
  add_plate(earlier, "Two")
  earlier.close()

  tab = open_tab("/")
  press_all(tab, "111.")
  other = open_tab("/")
  pick(other, "One")
  other.close()
  tab.reload()
  press_all(tab, "131.")
  expect shown(tab) == "Two" and drawn_call(tab, "B2") == "broken"
  pick(tab, "One")
  expect place(tab) == "B3" and drawn_call(tab, "B2") == "none"
}

test "a tab that came up on the list is on it after a reload, though another has opened a plate" {
  set_time_limit(120s)
  other = open_tab("/")
  add_plate(other, "One")
  other.click("All plates")
  tab = open_tab("/")
  pick(other, "One")
  tab.reload()
  expect shown(tab) is none and tab.count(css(".progress")) == 1
}

type Slot = first | second | third
type Name = one | two
type Step = new_tab(Slot) | reload(Slot) | pick(Slot, Name) | go_to_list(Slot)

// A session is slow to set up, so there are a few long ones.
fn drawn_steps(seed: u64) -> List<Step> {
  var dice = random.new(seed)
  List.filled_by(30, _ => {
    slot = Slot.all[dice.below(3)]
    match dice.below(6) {
      0 => Step.new_tab(slot)
      1 => :pick(slot, :one)
      2 => :pick(slot, :two)
      3 => :go_to_list(slot)
      else => :reload(slot)
    }
  })
}

// Only a tab's own clicks move it. A new one comes up wherever the latest click in any tab led.
test "whatever other tabs do, each stays where it was" {
  set_time_limit(240s)
  steps = drawn_steps(each(1, 2, 3, 4))
  setter = open_tab("/")
  add_plate(setter, "one")
  setter.click("All plates")
  add_plate(setter, "two")
  setter.close()

  var latest: Text? = "two"
  var tabs = Slot.all.map(_ => open_tab("/")), places = List.filled(3, latest)
  for step in steps + Slot.all.map(slot => Step.reload(slot)) {
    match step {
      :new_tab(slot) => {
        tabs[Int(slot)].close()
        (tabs[Int(slot)], places[Int(slot)]) = (open_tab("/"), latest)
      }
      :reload(slot) => tabs[Int(slot)].reload()
      :pick(slot, name) => {
        pick(tabs[Int(slot)], name.name)
        (places[Int(slot)], latest) = (name.name, name.name)
      }
      :go_to_list(slot) => if places[Int(slot)] is not none {
        tabs[Int(slot)].click("All plates")
        (places[Int(slot)], latest) = (none, none)
      }
    }

    expect tabs.map(shown) == places
  }
}
