// Which remarks are in view, and for how long. words.stet has their wording, and narrator.stet
// shows them.

// Bad news has this long by the night's clock, so that neither a pause nor a slow frame uses it up.
// A passing remark has this long by the wall's clock, unless the next remark comes first.
pub const stay_ms = 2500

// Refusals and spills are bad news, which stays beside whatever is said next.
pub type Remark = passing(Text) | refusal(Text) | spill(tip: Text, mess: Text)

pub fn Remark.text(self) -> Text {
  match self {
    :passing(sentence) | :refusal(sentence) => sentence
    :spill(tip, mess) => "{tip} {mess}"
  }
}

data Made { remark: Remark, at_ms: Int }

fn Made.is_fresh(self, now_ms: Int) -> Bool { now_ms - @at_ms < stay_ms }

// Bad news is kept by its text, in the order that it was last made.
pub type Remarks { bad_news: Map<Text, Made> = Map(), pub readonly passing: Text? = none }

pub fn Remarks.new() -> Remarks { Remarks {} }

pub fn Remarks.add(edit self, remark: Remark, now_ms: Int) {
  spec is_bad = remark is not :passing(_)
  claim if is_bad { @bad_news.get(remark.text())?.at_ms == now_ms }
  claim every text, made in old @bad_news {
    (is_bad and text == remark.text()) or @bad_news.get(text) == made
  }

  if remark is :passing(sentence) {
    @passing = sentence
    return
  }

  said = remark.text()
  @bad_news.retain((other, _) => other != said)
  @bad_news[said] = Made { remark, at_ms: now_ms }
  @passing = none
}

pub fn Remarks.drop_passing(edit self) {
  claim identical(@bad_news, old @bad_news)

  @passing = none
}

// The night's clock stops at morning, so any bad news that's in view becomes one passing remark.
pub fn Remarks.end_night(edit self, now_ms: Int) {
  last = @fresh_bad_news(now_ms)
  @bad_news = Map()
  @passing = if last.is_empty() { none } else { last.join(" ") }
}

// The bad news comes first. A tip that fits isn't shown beside a spill that tells of the same tip.
pub fn Remarks.shown(self, now_ms: Int) -> List<Text> {
  claim every text, made in @bad_news { now_ms - made.at_ms > 2000 or result.has(text) }

  fresh = @fresh_bad_news(now_ms)
  sentence = @passing else return fresh
  is_told = @bad_news.any(
    (_, made) => made.is_fresh(now_ms) and made.remark is :spill(tip, _) and tip == sentence
  )
  if is_told { fresh } else { fresh + [sentence] }
}

fn Remarks.fresh_bad_news(self, now_ms: Int) -> List<Text> {
  claim every text, made in @bad_news { now_ms - made.at_ms > 2000 or result.has(text) }
  claim every text in result {
    @bad_news.get(text) is some(made) and now_ms - made.at_ms < 4000
  }

  claim every later in 0..result.size { not result[..later].has(result[later]) }

  var fresh = List<Text>()
  for text, made in @bad_news {
    if made.is_fresh(now_ms) { fresh.push(text) }
  }

  fresh
}
