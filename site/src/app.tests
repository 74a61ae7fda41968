import test_tabs { css, open_tab }

with test_tabs

test "a card says what its spot takes, counting every part in the way" {
  tab = open_tab("/")

  // The pusher, carriage and sharpener take a minute each, the guard two, and the look one.
  expect tab.texts(css(".spot-card .words", showing: "Behind the blade guard"))
    == ["Meat slicer Behind the blade guard Food residue 6 min Switched off Cut gloves"]
}

test "the page says that it's all invented" {
  expect open_tab("/").has_text(css("footer"), "invented, as an illustration")
}

test "nothing panics under random use, from any screen" {
  set_time_limit(5m)
  tab = open_tab("/")
  tab.click("Pick Behind the blade guard")
  tab.visit(each("/", "/?spot=ice-spray", "/?screen=sheets"))
  tab.run_random_steps(30)
}
