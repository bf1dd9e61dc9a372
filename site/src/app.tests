import test_tabs { open_tab }

with test_tabs

test "what she has entered is there after a reload, and in another tab" {
  tab = open_tab("/")
  tab.click("4B, Mr. Haddad")
  tab.reload()
  expect tab.is_checked("4B, Mr. Haddad")
  expect open_tab("/").is_checked("4B, Mr. Haddad")
}
