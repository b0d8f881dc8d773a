import test_tabs { css, open_tab }
import ./rules/spreadsheet { Heading }

test "the help names every heading that an import reads" with test_tabs {
  tab = open_tab("/")
  tab.click("How it works")
  expect Heading.all.filter(it => not tab.texts(css(".help strong")).has(it.name)) == []
}

test "the help explains correcting a genus" with test_tabs {
  tab = open_tab("/")
  tab.click("How it works")
  expect tab.texts(css(".help h3")).has("Correcting a genus")
}
