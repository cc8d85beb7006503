import test_tabs { open_tab }
import ./helpers { color_at, is_blue, is_green, is_sandy, open_terrace }
import ./life/terrace

with test_tabs

test "the terrace has a lawn, a promenade and a pond, with the sea behind" {
  tab = open_terrace()
  expect is_green(color_at(tab, vec2(100, 66)))
  expect is_sandy(color_at(tab, vec2(130, 7)))
  expect is_blue(color_at(tab, terrace.pond.center + vec2(3, 0.5)))
  expect is_blue(color_at(tab, vec2(40, -8)))
}

test "each gang has a tree, which casts a shadow" {
  tab = open_terrace()
  for gang in terrace.Gang.all {
    trunk = color_at(tab, gang.tree - vec2(0, 9))
    expect trunk.r > trunk.g > trunk.b
  }

  (shaded, sunny) = (terrace.Gang.cassia.tree + vec2(6, 6), terrace.Gang.cassia.tree + vec2(6, 14))
  expect color_at(tab, shaded).g < color_at(tab, sunny).g - 15
}

test "the shrine has a golden door" {
  door = color_at(open_terrace(), terrace.shrine.center - vec2(0, 3.5))
  expect door.r > 220 and door.g > 160 and door.b < 90
}

test "a browser without WebGPU is told so" {
  expect open_tab("/").is_visible("This page needs WebGPU.")
}
