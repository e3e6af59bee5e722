import test_tabs { becomes_true, wait }
import ./helpers { figures, hold, is_on_menu, open_game, start_crossing }

with test_tabs

test "the address names a wild desert until the player goes to the menu" {
  set_time_limit(120s)
  tab = open_game("/?seed=4021")
  hold(tab, "right", 200ms)
  expect becomes_true(10s, () => tab.is_visible("Swallowed by the sand"))
  tab.click("Run again")
  expect tab.address() == "/?seed=4021"
  tab.click("Pause")
  tab.click("Menu")
  expect tab.address() == "/"
  tab.reload()
  expect is_on_menu(tab)
}

test "at five frames a second the game goes at half speed, and doesn't jump ahead" {
  tab = start_crossing()
  tab.set_frame_rate(5)
  wait(1s)
  hold(tab, "right", 4s)
  expect figures(tab).clock == "2.0 s"
}
