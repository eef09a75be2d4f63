import test_tabs { open_tab }
import ./helpers { dial_name, snip_count, tags }

with test_tabs

test "a link opens its dial, and an address that names none opens where the player left off" {
  tab = open_tab("/?radio=curlew&dial=17")
  expect dial_name(tab) == "The Curlew of 1934, dial 17"
  expect tags(tab) == ["W −37°", "D −75°", "M −103°", "K −132°"]
  for query in [
    "",
    "?radio=wren&dial=51",
    "?radio=wren&dial=0",
    "?radio=wren&dial=two",
    "?radio=robin&dial=3",
    "?radio=wren",
    "?dial=3",
    "?radio=wren&dial=",
    "?radio=wren&dial=-3",
    "?radio=wren&dial=%2B3",
    "?radio=wren&dial=2.5",
    "?radio=wren&dial=3rd",
    "?radio=wren&dial=99999999999999999999",
    "?radio=%E0%A4&dial=%",
  ] {
    tab.visit("/{query}")
    expect dial_name(tab) == "The Curlew of 1934, dial 17"
    expect tab.address() == "/?radio=curlew&dial=17"
  }

  expect tab.stored(:local, "logbook") is none
}

test "the address keeps up, and adds nothing to the history" {
  tab = open_tab("/?radio=starling&dial=50")
  tab.press("a")
  tab.visit("/?radio=wren&dial=4")
  tab.click("Another dial")
  expect tab.address() == "/?radio=wren&dial=5"
  tab.click("Linnet")
  expect tab.address() == "/?radio=linnet&dial=1"
  tab.back()
  expect dial_name(tab) == "The Starling of 1931, dial 50" and snip_count(tab) == 1
}

test "each tab stays on its own dial, through a reload or a look at another radio" {
  (first, second) = (open_tab("/"), open_tab("/?radio=wren&dial=9"))
  first.reload()
  expect dial_name(first) == "The Wren of 1924, dial 1"
  first.click("Linnet")
  second.reload()
  expect dial_name(second) == "The Wren of 1924, dial 9"
  first.click("Wren")
  expect dial_name(first) == "The Wren of 1924, dial 1"
}

test "the player left off on the dial that was last opened or worked on" {
  (first, _) = (open_tab("/"), open_tab("/?radio=linnet&dial=9"))
  expect dial_name(open_tab("/")) == "The Linnet of 1927, dial 9"
  first.press("a")
  expect dial_name(open_tab("/")) == "The Wren of 1924, dial 1"
}
