import test_tabs { open_tab }

with test_tabs

test "random clicking and typing never breaks the page" {
  set_time_limit(5m)
  open_tab("/").run_random_steps(40)
}
