import test_tabs { css, open_tab }
import ./rules/cast { Family }

with test_tabs

test "every family has a house with its name on it" {
  tab = open_tab("/")
  expect tab.texts(css(".nameplate")).sorted()
    == Family.all.map(family => "{family.surname}").sorted()
}
