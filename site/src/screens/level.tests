import test_tabs
import ../testing/tabs { open_on_phone }

test "random clicks and keys never break a level" with test_tabs {
  set_time_limit(120s)
  open_on_phone("/play/hand_of_hands", 390, 800).run_random_steps(60)
}
