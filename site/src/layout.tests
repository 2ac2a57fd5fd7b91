// The bars, the hint and the notices fit in any window.
import test_tabs { BoundingBox, css, wait }
import ./helpers { open_bare_soil, open_save, paused_in }
import ./tools { Tool }

with test_tabs

test "the page fits a phone" {
  tab = open_bare_soil()
  tab.resize(360, 700)
  expect not tab.overflows_horizontally(css("html"))
  expect not tab.overflows_horizontally(css(".top"))
    and not tab.overflows_horizontally(css(".dock"))
  expect tab.bounding_box(css(".stage")).height > 500.0
}

fn is_in_window(box: BoundingBox, width: Int, height: Int) -> Bool {
  0.0 <= box.x <= F64(width) - box.width and 0.0 <= box.y <= F64(height) - box.height
}

test "on a phone or in any larger window, every tool is in view, and a notice is clear of the hint" {
  set_time_limit(240s)
  tab = open_save("not a sketch", setup: paused_in(390, 800))
  for (width, height) in [(390, 800), (320, 568), (640, 360), (760, 1024), (1140, 700)] {
    tab.resize(width, height)
    wait(200ms)
    expect not tab.overflows_horizontally(css("html"))
      and not tab.overflows_horizontally(css(".dock"))
    buttons = tab.bounding_boxes(css(".dock button"))
    expect buttons.size == 7 + 2 and buttons.all(box => is_in_window(box, width, height))
    for tool in Tool.all {
      tab.click(tool.title)
      notice = tab.bounding_box(css(".toasts > *"))
      expect is_in_window(notice, width, height)
        and tab.has_text(css(".toasts"), "couldn't be read")
      expect not notice.overlaps(tab.bounding_box(css(".hint")))
    }
  }
}
