import test_tabs { css }
import ./helpers { open_bedroom, rabbit_with, shelf }

with test_tabs

test "the album counts each species once, and shows how to pose the first of its kind" {
  tab = open_bedroom(family: rabbit_with([:goose, :spider, :goose]))
  tab.click("Album")
  expect tab.texts(css("h2")) == ["3 of 32 species found"]
  expect tab.texts(css(".album li button"))
    == ["Spider legs", "Rabbit ears, eye", "Goose eye, jaws"]
  expect tab.count(css(".unknown")) == 29
  tab.click(css(".album li button", showing: "Goose"))
  expect tab.texts(css("h2")) == ["How to make Barnaby the Goose"]
}

test "a new night is started only when the player agrees" {
  tab = open_bedroom(family: rabbit_with([:goose]), walls_done: 3)
  tab.click("Album")
  tab.click("Start a new night")
  tab.press("escape")
  expect tab.texts(css("h2")) == ["2 of 32 species found"]
  tab.click("Start a new night")
  tab.click("Start again")
  expect tab.texts(css("h2")) == ["Seven o’clock"] and tab.is_disabled("Eight o’clock")
  tab.reload()
  expect shelf(tab) == ["Clover Rabbit"]
}
