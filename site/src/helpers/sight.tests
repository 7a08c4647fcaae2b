// Helpers for the tests of what's in sight on the page.
import test_tabs { BrowserTab, css }

// Whether none of these boxes cuts off the part's top or bottom. Scrolling rounds to a pixel.
pub fn is_within(tab: BrowserTab, part: Str, boxes: [Str]) -> Bool {
  inner = tab.bounding_box(css(part))
  boxes
    .map(selector => tab.bounding_box(css(selector)))
    .all(outer => inner.y > outer.y - 1.0 and inner.y + inner.height < outer.y + outer.height + 1.0)
}

// The parts of the answer to a click, from the top down. Each scrolls inside its `box`.
pub table Part | selector: Str               | box: Str {
  heading      | ".working h3"               | "#workings"
  first_term   | ".formula > :first-child"   | "#workings"
  formula      | ".formula"                  | "#workings"
  reason       | ".reason"                   | "#step"
  row          | ".crumb[aria-current=true]" | ".chains"
}

pub const every_part: List<Part> = Part.all

// Whether nothing cuts the part off, or covers it as the trail's title could a row.
pub fn is_in_sight(tab: BrowserTab, part: Part) -> Bool {
  is_covered = part == :row
    and tab.bounding_box(css(part.selector)).overlaps(tab.bounding_box(css(".trail h2")))
  not is_covered and is_within(tab, part.selector, [part.box, "#step", "main"])
}

// Expects these parts to be in sight, and any others that have room.
pub fn expect_in_sight(tab: BrowserTab, parts: [Part]) {
  wanted = Set.of(parts + parts_with_room(tab))
  expect wanted.keys().filter(part => not is_in_sight(tab, part)) == []
}

// The trail's title, a row of two lines, and the gaps between the working, the reason and those.
const trail_and_gaps = 100.0

// The working has the first claim on the room, then the reason, and then the current row.
fn parts_with_room(tab: BrowserTab) -> List<Part> {
  main = tab.bounding_box(css("main"))
  room = if main.width < 960.0 { main.height } else { tab.bounding_box(css("#step")).height }
  pieces = tab.bounding_boxes(css("#workings > :is(p, .working)"))
  working = pieces[pieces.size - 1].y + pieces[pieces.size - 1].height - pieces[0].y
  reason = tab.bounding_box(css(".reason")).height

  var parts = List<Part>()
  if working + 4.0 <= room { parts.push(:formula) }
  if working + reason + 20.0 <= room { parts.push(:reason) }
  if working + reason + trail_and_gaps <= room { parts.push(:row) }
  parts
}
