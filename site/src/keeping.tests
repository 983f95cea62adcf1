// Releasing a snail, and reading and writing the saved tank, in one window.
import test_tabs { BrowserTab, css, open_blank_tab, open_tab, wait }
import ./helpers { planned_marks, saved_tank, text_of, with_growing_hatchling }

with test_tabs

const first_release: [u8] = embed "rules/golden/first_release.json"

test "a release has to be confirmed, and doesn't set the next snail growing" {
  set_time_limit(120s)
  tab = with_growing_hatchling()
  for step in ["Release", "Cancel"] { tab.click(step) }
  expect text_of(tab, ".stage h2") == "Winkle"
  for key in ["escape", "enter"] {
    tab.click("Release")
    tab.press(key)
    expect text_of(tab, ".stage h2") == "Winkle" and not tab.is_visible("Let it go")
  }

  for step in ["Grow", "Release", "Let it go"] { tab.click(step) }
  wait(1s)
  expect text_of(tab, ".stage h2, #age") == "Pip | Day 150 of 360"
  expect tab.count(css(".shelf button")) == 6 and not tab.is_visible("Release")
}

test "a released parent is still named by its child, and no longer lays eggs" {
  set_time_limit(120s)
  tab = with_growing_hatchling()
  for step in ["Finish", "Breed from Winkle", "Hatch: egg 1", "Winkle", "Release", "Let it go"] {
    tab.click(step)
  }

  expect text_of(tab, "#descent") == "Generation 2, from Winkle and Damson"
  tab.click("Breed")
  expect text_of(tab, ".key span") == "M Tamsin | F Damson | ✦ a mutation"
}

test "a saved tank whose pedigree is false is refused, and the person is told" {
  warning = "Your saved tank couldn't be read, so this is a new one."
  tab = open_tab("/")
  tab.click("Graze")
  expect not tab.is_visible(warning)
  saved = tab.stored(:unsent, "tank") else panic("the tank is saved")
  tab.store(:unsent, "tank", saved.replace(`["mother",`, `["mutation",`))
  tab.reload()
  expect tab.is_visible(warning) and text_of(tab, "#age") == "Day 150 of 360"
}

test "a saved snail that names another mother is refused, and what was saved is set aside" {
  tab = with_growing_hatchling()
  tab.click("Pause")
  saved = tab.stored(:unsent, "tank") else panic("the tank is saved")
  forged = saved.replace(`"parents":{"mother":0,`, `"parents":{"mother":1,`)
  tab.store(:unsent, "tank", forged)
  tab.reload()
  expect tab.is_visible("Your saved tank couldn't be read, so this is a new one.")
  tab.click("Graze")
  expect text_of(tab, ".stage h2") == "Pip" and tab.stored(:unsent, "tank.unread") == forged
}

test "a snail goes on growing when the browser can't save it" {
  tab = open_tab("/")
  tab.set_storage_full(true)
  for step in ["Graze", "Fast"] { tab.click(step) }
  expect text_of(tab, "#age") == "Day 152 of 360"
}

test "a save that has one id left hatches one more egg, and then says why it can't" {
  tab = open_tab("/")
  tab.click("Graze")
  saved = tab.stored(:unsent, "tank") else panic("the tank is saved")
  tab.store(:unsent, "tank", saved.replace(`"next_id":6`, "\"next_id\":{(1 << 56) - 1}"))
  for step in ["Breed", "Hatch: egg 1", "Breed", "Hatch: egg 2"] { tab.click(step) }
  expect tab.is_visible("That egg can't hatch, since the tank has no names left to give.")
  expect saved_tank(tab).snails.size == 7
}

fn with_old_save(text: Str) -> BrowserTab {
  tab = open_blank_tab()
  tab.store(:local, "tank", text)
  tab.visit("/")
  tab
}

test "a tank that an earlier release saved is carried on, and its old copy is left alone" {
  tab = with_old_save(first_release.utf8_lossy())
  expect text_of(tab, ".stage h2, #age") == "Olive | Day 1 of 360"
  expect planned_marks(tab).is_empty()
  tab.click("Chill")
  tab.reload()
  expect text_of(tab, ".stage h2, #age") == "Olive | Day 2 of 360"
  expect saved_tank(tab).snails.map(snail => snail.id) == [0, 1, 2, 3, 4, 5, 7, 8]
  expect tab.stored(:local, "tank") == first_release.utf8_lossy()
}

test "an earlier release's tank stands in for a save that can't be read, with a warning" {
  tab = with_old_save(first_release.utf8_lossy())
  tab.store(:unsent, "tank", "damaged")
  expect tab.is_visible("Your saved tank couldn't be read, so this is an older one.")
  expect text_of(tab, ".stage h2") == "Olive"
}

test "an earlier release's save that can't be read is warned of until the next save, and kept" {
  warning = "Your saved tank couldn't be read, so this is a new one."
  tab = with_old_save("damaged")
  expect tab.is_visible(warning)
  tab.click("Graze")
  expect not tab.is_visible(warning) and tab.stored(:local, "tank") == "damaged"
}
