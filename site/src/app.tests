import test_tabs { css, open_tab }

with test_tabs

test "the page opens on five whole cakes and seven empty plates" {
  tab = open_tab("/")
  expect tab.texts(css("h2")) == ["The village raffle"]
  expect tab.texts(css(".stand .caption")) == List.filled(5, "whole")
  expect tab.texts(css(".plate .caption")) == List.filled(7, "needs 5/7")
  expect tab.count(css(".icing")) == 5
}
