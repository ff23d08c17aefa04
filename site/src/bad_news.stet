// The refusals and spills that the page has to keep in view, whatever is said after them.
import ./events { Event }

pub const stay_ms = 2500

pub fn is_bad(event: Event) -> Bool {
  match event.what {
    :refused(_) => true
    :tipped(tip) => tip.spilled > 0
    else => false
  }
}

// When each remark was last made. That's by the night's clock, so a pause uses up none of its time.
pub type BadNews { given: Map<Text, Int> = Map() }

pub fn BadNews.new() -> BadNews { BadNews {} }

pub fn BadNews.add(edit self, remark: Str, now_ms: Int) {
  claim @given.get(remark) == now_ms
  claim every other, at_ms in old @given { other == remark or @given.get(other) == at_ms }

  // A remark that's made again moves to the end.
  @given.retain((other, _) => other != remark)
  @given[remark] = now_ms
}

// The oldest comes first.
pub fn BadNews.shown(self, now_ms: Int) -> List<Text> {
  claim every remark, at_ms in @given { now_ms - at_ms > 2000 or result.has(remark) }
  claim every remark in result { @given.get(remark) is some(at_ms) and now_ms - at_ms < 4000 }
  claim every later in 0..result.size { not result[..later].has(result[later]) }

  var fresh = List<Text>()
  for remark, at_ms in @given {
    if now_ms - at_ms < stay_ms { fresh.push(remark) }
  }

  fresh
}

// A tip that fits can say just what the last one said before it spilled, and isn't shown twice.
pub fn beside(troubles: [Text], aside: Text?) -> List<Text> {
  if aside is some(remark) and not troubles.any(trouble => trouble.starts_with(remark)) {
    return troubles + [remark]
  }

  troubles
}
