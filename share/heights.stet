// Heights, as they're kept, written and typed.

// In centimetres.
pub type Height = Int where 50 <= it <= 300

pub const lowest: Height = 50
pub const highest: Height = 300

pub const max_planned = 40

// The heights that an official has announced, from the lowest up.
pub type Plan = List<Height> where 1 <= it.size <= max_planned and is_rising(it)

pub fn is_rising(heights: [Height]) -> Bool {
  for i in 1..heights.size {
    if heights[i - 1] >= heights[i] { return false }
  }

  true
}

pub fn metres(height: Height) -> Text { "{height / 100}.{(height % 100).zero_pad(2)}" }

type Metres = Decimal(2)

// Reads metres, as in "1.65" or "1,65", or centimetres, as in "165".
pub fn parse(text: Str) -> Height? {
  typed = text.trim()
  if typed.to_int() is some(centimetres) and centimetres > 3 { return Height.of(centimetres) }
  Height.of((try Metres.read(typed.replace(",", "."))).units)
}

pub fn plan_text(plan: [Height]) -> Text { plan.map(metres).join(" ") }

// Reads heights that have spaces between them, and perhaps commas too.
pub fn parse_plan(text: Str) -> Plan? {
  var heights = List<Height>()
  for word in text.words() { heights.push(try parse(word.strip_suffix(",") else word)) }
  Plan.of(heights)
}
