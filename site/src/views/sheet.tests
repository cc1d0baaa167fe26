import test_tabs { css }
import ../helpers { drawn_at, numbers, open_bowl, scale }

with test_tabs

test "the points, the arc and the band's two circles are drawn to one scale" {
  tab = open_bowl()
  for button in ["Fragment", "Whole rim"] {
    tab.click(button)
    (left, top, mm) = (drawn_at(tab, "#point-1"), drawn_at(tab, "#point-2"), scale(tab))
    expect ((top.x - left.x) / mm).is_near(30.0, 0.02)
    expect ((left.y - top.y) / mm).is_near(10.0, 0.02)
    expect drawn_at(tab, ".knob.middle").distance_to(top) < 0.02
    expect (numbers(tab, ".rest", "d")[2] / mm).is_near(50.0, 0.02)
    expect (numbers(tab, ".narrowest", "d")[2] / mm).is_near(45.91, 0.02)
    expect (numbers(tab, ".widest", "d")[2] / mm).is_near(55.0, 0.02)
  }

  expect 110.0 * scale(tab) < 450.0
}

test "the paper's numbers are under the points that have them" {
  tab = open_bowl()
  x = tab.attribute(css(".paper text[text-anchor]", text: "30"), "x")?.to_float() else 0.0
  expect x.is_near(drawn_at(tab, "#point-3").x, 0.02)
}

test "the arc is drawn along its circle, from the first point to the last" {
  tab = open_bowl()
  path = numbers(tab, ".arc", "d").chunks(2).list().map(xy => Point { x: xy[0], y: xy[1] })
  center = drawn_at(tab, "#point-2") + Point { y: 50.0 * scale(tab) }
  expect path.size > 20
    and path.all(at => (at.distance_to(center) / scale(tab)).is_near(50.0, 0.01))
  expect path[0].distance_to(drawn_at(tab, "#point-1")) < 0.02
  expect path[path.size - 1].distance_to(drawn_at(tab, "#point-3")) < 0.02
}
