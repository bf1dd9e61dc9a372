import test_tabs { css, open_tab }

with test_tabs

test "the normal day lists each class under its sitting" {
  tab = open_tab("/")
  expect tab.texts(css(".sitting h3"))
    == ["10:50 am Early sitting", "11:30 am Middle sitting", "12:10 pm Noon sitting"]
  expect tab.texts(css(".sitting:nth-child(2) .tile")) == [
    "2A 23 children Mr. Castillo 1 allergy meal",
    "2B 24 children Ms. Whitlock",
    "3A 25 children Ms. Okafor 1 allergy meal",
    "3B 24 children Mr. Brennan 2 allergy meals",
  ]
}

test "a grade's box checks both its classes, and follows them" {
  tab = open_tab("/")
  tab.click("Third grade")
  expect tab.is_checked("3A, Ms. Okafor") and tab.is_checked("3B, Mr. Brennan")
  tab.click("3A, Ms. Okafor")
  expect tab.is_checked("3B, Mr. Brennan") and not tab.is_checked("Third grade")
  tab.click("Third grade")
  tab.click("Third grade")
  expect not tab.is_checked("3A, Ms. Okafor") and not tab.is_checked("3B, Mr. Brennan")
}
