import test_tabs { css, open_tab }

with test_tabs

test "the first screen says which phones cover the label, and with what" {
  tab = open_tab("/")
  expect tab.texts(css(".verdict h2")) == ["Jasmine tea doesn't pass"]
  expect tab.texts(css(".verdict p"))
    == ["Its label is under the comments on Classic and Foldable."]
  expect tab.texts(css("figcaption .badge")) == ["Passes", "Covered", "Covered"]
  expect tab.count(css(".overlay-comments.at-fault")) == 2 and tab.count(css(".at-fault")) == 2
}

test "each turn has its own verdict" {
  tab = open_tab("/")
  expect tab.texts(css(".turn .badge")) == ["Covered", "Passes", "Hidden", "Passes"]
  tab.click("Turn 2: Mooncakes")
  expect tab.texts(css(".verdict p")) == ["Its label is uncovered on Tall, Classic and Foldable."]
  tab.click("Turn 3: Wild honey")
  expect tab.texts(css(".verdict p")) == ["Its label is behind Pu'er brick."]
  expect tab.texts(css("figcaption .badge")) == ["Hidden", "Hidden", "Hidden"]
}
