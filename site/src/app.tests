import test_tabs { css, open_tab }

test "the skeleton is drawn in three parts" with test_tabs {
  tab = open_tab("/")
  expect tab.count(css("[aria-label=Skeleton] .drawing")) == 3
}
