import test_tabs { css, open_tab }

with test_tabs

test "the week starts at the Lodge, and any night can be chosen" {
  tab = open_tab("/")
  expect tab.texts(css("h2")) == ["The Lodge"]
  tab.click("Saturday")
  expect tab.texts(css("h2")) == ["The Quadrangle"]
}
