import test_tabs { css, open_tab }

with test_tabs

test "the page opens on a woven rosette" {
  tab = open_tab("/")
  bridges = tab.attribute(css(".bridges path:first-child"), "d") else ""
  expect bridges.bytes.count(byte => byte == 'M') == 24
}
