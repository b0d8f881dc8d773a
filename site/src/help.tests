import test_tabs { css, open_tab }
import ./rules/spreadsheet { Heading }

test "the help names every heading that an import reads" with test_tabs {
  tab = open_tab("/")
  tab.click("How it works")
  expect Heading.all.filter(it => not tab.texts(css(".help strong")).has(it.name)) == []
}
