import test_tabs { open_tab }

with test_tabs

test "random steps break nothing" {
  set_time_limit(120s)
  open_tab(each("/", "/?dare=needle-1-0_plate-3-180")).run_random_steps(40)
}
