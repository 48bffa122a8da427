import test_tabs { css, open_tab }

with test_tabs

test "the first two denials are shown as strips of sounds" {
  tab = open_tab("/")
  expect tab.texts(css(".strip .spelling")).join(" ") == "Nobody taught me. I cannot talk."
  expect tab.texts(css(".strip .tile")).join(" ")
    == "n oh b ah d ee t aw t m ee eye k a n ah t t aw k"
}
