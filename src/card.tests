const athletes: List<Text> = ["ann", "bo", "cy"]

// Builds a card from a script such as "150 ann:X bo:O cy:- 155 ann:r". A number raises the bar, and
// a mark is for the bar's height.
pub fn scripted(script: Str) -> Card {
  var card = Card(athletes)
  for word in script.words() {
    (id, mark) = word.cut(':')
    bar = card.bar else 50
    card.apply(match mark {
      none => :raise(heights.parse(id) else panic("that isn't a height"))
      some("O") => :attempt(id, bar, :cleared)
      some("X") => :attempt(id, bar, :missed)
      some("-") => :pass(id, bar)
      else => :retire(id)
    })
  }

  card
}

fn called(script: Str) -> Text {
  scripted(script).call_order().map(jumper => jumper.id).join(" ")
}

fn refusal(script: Str, event: Event) -> Refusal? {
  var card = scripted(script)
  card.apply(event) catch reason { return reason }
  none
}

test "everyone takes a first try before anyone takes a second" {
  expect called("") == ""
  expect called("150") == "ann bo cy"
  expect called("150 ann:X") == "bo cy ann"
  expect called("150 ann:X bo:O cy:X") == "ann cy"
  expect called("150 ann:X bo:O cy:X ann:X") == "cy ann"
}

test "an athlete who carries misses is called in their usual turn, and goes out on the third" {
  carried = "150 ann:X bo:O cy:O ann:X ann:- 155"
  expect called(carried) == "ann bo cy"
  expect called("{carried} ann:X") == "bo cy"
  expect refusal("{carried} ann:X", :attempt("ann", 155, :cleared)) == some(:out)
}

test "a pass is refused for a height that the bar has left" {
  raised = "150 ann:O bo:O cy:O 160"
  expect refusal(raised, :pass("ann", 150)) == some(:bar_has_left(150))
  expect refusal(raised, :pass("ann", 155)) == some(:bar_has_left(155))
  expect refusal(raised, :pass("ann", each(160, 165))) is none
}

test "a pass that's entered early holds when the bar gets there" {
  card = replay(athletes, [:pass("bo", 150), :raise(150)])
  expect card.call_order().map(jumper => jumper.id) == ["ann", "cy"]
}

test "nobody jumps at a height that they've cleared or passed, or that the bar isn't at" {
  expect refusal("150 ann:O", :attempt("ann", 150, :missed)) == some(:already_cleared(150))
  expect refusal("150 ann:X ann:-", :attempt("ann", 150, :cleared)) == some(:already_passed(150))
  expect refusal("150", :attempt("ann", 155, :cleared)) == some(:bar_has_not_reached(155))
  expect refusal("", :attempt("ann", 150, :cleared)) == some(:not_started)
  expect refusal("150 ann:r", :attempt("ann", 150, :cleared)) == some(:retired)
  expect refusal("150", :attempt("di", 150, :cleared)) == some(:not_entered)
}

test "the bar only goes up, and only once everyone has finished with its height" {
  expect refusal("150 ann:O bo:- cy:X", :raise(155)) == some(:still_to_jump(150))
  expect refusal("150 ann:O bo:- cy:r", :raise(each(145, 150))) == some(:bar_must_rise(150))
  expect refusal("150 ann:O bo:- cy:r", :raise(151)) is none
  expect refusal("150 ann:r bo:r cy:r", :raise(155)) == some(:nobody_left)
}

test "the last athlete left may go on, until they're out or the official ends it" {
  var card = scripted("150 ann:O bo:r cy:r 155 ann:X ann:X")
  expect not card.is_over()
  card.apply(each(Event.attempt("ann", 155, :missed), Event.end))
  expect card.is_over() and card.call_order().is_empty()
}
