import test_tabs { css, open_tab }

with test_tabs

test "a first visit shows the sample's cards" {
  tab = open_tab("/")
  expect tab.texts(css(".paper-indigo .line-title")) == ["Sangeet", "संगीत संध्या"]
}
