// A tank with many snails.
import json
import random
import test_tabs { css, open_tab, wait }
import ./helpers { text_of }
import ./rules/diary { Routine }
import ./rules/snail { lay_egg }
import ./rules/tank { Tank }

fn crowded_tank() -> Tank {
  var tank = Tank(), rng = random.new(3)
  for born in 1..=94 {
    id = tank.hatch(lay_egg(tank.snails[born % 5], tank.newest(), edit rng))
    _ = tank.plan(id, Routine { care: :chill, interval: 36, first: 36 })
    tank.follow(id, if born < 94 { 360 } else { 300 })
  }

  tank
}

test "a tank of a hundred snails still works" with test_tabs {
  set_time_limit(120s)
  tab = open_tab("/")
  tab.store(:unsent, "tank", json.encode(crowded_tank()))
  tab.reload()
  for screen in ["Breed", "Catalog"] { tab.click(screen) }
  expect tab.is_visible("1–25 of 98")
  tab.click("Tank")
  tab.press_in(css(".turntable"), "left")
  tab.click("Grow")
  wait(1050ms)
  expect text_of(tab, "#age") == "Day 308 of 360"
}
