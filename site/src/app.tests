import test_tabs { open_tab }

with test_tabs

test "the class is kept in the address" {
  tab = open_tab("/")
  tab.type("Leaders", "5")
  tab.click("Followers: more")
  tab.type("Time per partner", "1:30")
  tab.reload()
  expect [tab.value("Leaders"), tab.value("Followers"), tab.value("Time per partner")]
    == ["5", "12", "1:30"]
}

test "a link with a number that can't be used still opens" {
  tab = open_tab(each("/?leaders=900", "/?step=0", "/?seconds=soon"))
  expect tab.value("Leaders") == "8" and tab.value("Places to move") == "2"
  expect tab.value("Time per partner") == "3:00"
}

test "an empty class asks for dancers" {
  tab = open_tab("/?leaders=0&followers=0")
  expect tab.is_visible("The floor is empty. Add some leaders and followers to begin.")
  expect tab.is_disabled("Leaders: less")
}
