import shading { vec2 }
import test_tabs { open_tab, wait }
import ./player { brightness, hold_at, look, open_house }

with test_tabs

test "the wall keeps its heat while the GPU is away" {
  set_time_limit(8m)
  tab = open_house()
  hold_at(tab, vec2(20, 45), 1s)
  tab.lose_gpu(missing_for: 1s)
  wait(5s)
  look(tab)
  expect brightness(tab, vec2(20, 45)) > 600 and brightness(tab, vec2(70, 15)) < 50
}

test "a browser with no GPU is told so" {
  set_time_limit(8m)
  tab = open_tab("/")
  wait(100ms)
  expect tab.is_visible("This page needs WebGPU.")
}
