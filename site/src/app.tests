import test_tabs { css, open_tab }

test "the room shows every guest, with a bubble for each speaker and an ear for each listener"
    with test_tabs {
  tab = open_tab("/")
  expect tab.count(css(".guest")) == 10
  expect tab.count(css(".speaking .hand-at_mouth")) == 4 and tab.count(css(".bubble")) == 4
  expect tab.count(css(".listening .eyes-shut")) == 4 and tab.count(css(".ear")) == 4
}
