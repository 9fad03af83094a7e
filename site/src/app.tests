import test_tabs { css, open_tab }

with test_tabs

test "the diagram colors each pipe by what could reach it" {
  tab = open_tab("/")
  expect tab.count(css(`.pipe[data-name="Bypass"] .liquid[data-fluid="raw"]`)) == 1
  expect tab.count(css(`.pipe[data-name="Wash header"] .liquid`)) == 0
  expect tab.texts(css(".vessel.at-risk")) == ["Product tank"]
}
