// The page's other tests are filed by subject, in this folder and in views/.
import test_tabs { open_tab }

with test_tabs

test "the page survives random use" {
  set_time_limit(120s)
  open_tab("/?cuts=swgw").run_random_steps(60)
}
