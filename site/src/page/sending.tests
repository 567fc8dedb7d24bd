// Sending a worker to another nest, from its card.
import test_tabs { BrowserTab, becomes_true, css, wait }
import ./driving { hurry, members_shown, mirage, open_undrawn, watch }

with test_tabs

test "a worker that's sent by keyboard on a paused phone changes family at once, and goes on Play" {
  set_time_limit(480s)
  tab = open_undrawn()
  watch(tab, mirage)
  hurry(tab, 40.0, 670.0)
  tab.resize(390, 800)
  wait(100ms)
  expect tab.texts(css(".portrait h2")) == ["Mirage of the western nest"]
  expect tab.is_visible("Off duty.")
  expect members_shown(tab) == ["17 members", "20 members", "14 members"]
  expect tab.texts(css(".send button")) == ["Send to the middle nest", "Send to the eastern nest"]
  counts = tab.texts(css("dd"))

  tab.focus(css("canvas"))
  for _ in 0..2 { tab.press("tab") }
  expect tab.is_focused("Send to the middle nest")
  tab.press("enter")
  wait(34ms)
  expect members_shown(tab) == ["16 members", "21 members", "14 members"]
  expect tab.texts(css("dd")) == counts and tab.is_focused("Send to the western nest")
  expect tab.texts(css(".portrait h2")) == ["Mirage of the middle nest"]
  expect tab.is_visible("Mirage has been sent from the western nest to live in the middle nest.")

  tab.set_frame_rate(16)
  wait(30s)
  tab.press("enter")
  wait(100ms)
  expect tab.is_visible("Mirage can't go: it's still on its way to its new nest.")
  expect tab.is_visible("Moving to the middle nest.")

  tab.click("Play")
  expect becomes_true(30s, () => tab.is_visible("Off duty."))
  expect tab.texts(css(".portrait h2")) == ["Mirage of the middle nest"]
}
