import ./helpers/notation { all_level, scripted, scripted_ids }

fn call_order(script: Str) -> Text {
  scripted(script).call_order().map(jumper => jumper.id).join(" ")
}

fn refusal(script: Str, event: Event) -> Refusal? {
  var card = scripted(script)
  card.apply(event) catch reason { return reason }
  none
}

test "everyone takes a first try before anyone takes a second" {
  expect call_order("") == ""
  expect call_order("150") == "ann bo cy"
  expect call_order("150 ann:X") == "bo cy ann"
  expect call_order("150 ann:X bo:O cy:X") == "ann cy"
  expect call_order("150 ann:X bo:O cy:X ann:X") == "cy ann"
}

test "an athlete who carries misses is called in their usual turn, and goes out on the third" {
  carried = "150 ann:X bo:O cy:O ann:X ann:- 155"
  expect call_order(carried) == "ann bo cy"
  expect call_order("{carried} ann:X") == "bo cy"
  expect refusal("{carried} ann:X", :attempt("ann", 155, :cleared)) == some(:out)
}

test "a pass is refused for a height that the bar has left" {
  raised = "150 ann:O bo:O cy:O 160"
  expect refusal(raised, :pass("ann", 150)) == some(:bar_has_left(150))
  expect refusal(raised, :pass("ann", 155)) == some(:bar_has_left(155))
  expect refusal(raised, :pass("ann", each(160, 165))) is none
}

test "a pass that's entered early holds when the bar gets there" {
  card = replay(scripted_ids, [:pass("bo", 150), :raise(150)])
  expect card.call_order().map(jumper => jumper.id) == ["ann", "cy"]
}

test "nobody jumps at a height that they've cleared or passed, or that the bar isn't at" {
  expect refusal("150 ann:O", :attempt("ann", 150, :missed)) == some(:already_cleared(150))
  expect refusal("150 ann:X ann:-", :attempt("ann", 150, :cleared)) == some(:already_passed(150))
  expect refusal("150", :attempt("ann", 155, :cleared)) == some(:bar_has_not_reached(155))
  expect refusal("", :attempt("ann", 150, :cleared)) == some(:not_started)
  expect refusal("150 ann:r", :attempt("ann", 150, :cleared)) == some(:retired)
  expect refusal("150", :attempt("di", 150, :cleared)) == some(:not_entered)
}

test "the bar only goes up, and only once everyone has finished with its height" {
  expect refusal("150 ann:O bo:- cy:X", :raise(155)) == some(:still_to_jump(150))
  expect refusal("150 ann:O bo:- cy:r", :raise(each(145, 150))) == some(:bar_must_rise(150))
  expect refusal("150 ann:O bo:- cy:r", :raise(151)) is none
  expect refusal("150 ann:r bo:r cy:r", :raise(155)) == some(:nobody_left)
}

test "the last athlete left may go on, until they're out or the official ends it" {
  var card = scripted("150 ann:O bo:r cy:r 155 ann:X ann:X")
  expect not card.is_over()
  card.apply(each(Event.attempt("ann", 155, :missed), Event.end))
  expect card.is_over() and card.call_order().is_empty()
}

test "a jump-off starts only when nobody is in, first is shared and a leader hasn't retired" {
  out = "155 ann:X ann:X ann:X"
  expect refusal(each("", "150 ann:O bo:O cy:r bo:r"), :start_jump_off) == some(:someone_is_in)
  expect refusal("150 ann:r bo:r cy:r", :start_jump_off) == some(:first_is_not_shared)
  expect refusal("150 ann:O bo:X bo:O bo:r cy:r {out}", :start_jump_off)
    == some(:first_is_not_shared)
  expect refusal("150 ann:X ann:O bo:O cy:O bo:r cy:r {out}", :start_jump_off)
    == some(:leaders_retired)
  expect refusal("150 ann:O bo:O bo:r cy:r {out}", :start_jump_off) is none
  expect scripted(all_level).after(:end)?.after(:start_jump_off) is none
}

test "round 1 is at the first height above the leaders' best, even one that they all passed" {
  card = scripted(
    "145 ann:O bo:O cy:r 150 ann:O bo:O 151 ann:- bo:- 160 bo:r ann:X ann:X ann:X jump-off"
  )
  expect card.bar_now() == 151 and card.bar == 160
}

test "a jump-off calls those who are still to jump in its round, in start order" {
  expect call_order("{all_level} jump-off") == "ann bo cy"
  expect call_order("{all_level} jump-off bo:X") == "ann cy"
  expect call_order("{all_level} jump-off ann:X bo:O cy:O") == "bo cy"
  expect call_order("{all_level} jump-off ann:r bo:r") == ""
}

test "nobody has two tries in a round, and a try is for its own round alone" {
  (round_1, mark) = (Text("{all_level} jump-off ann:X"), each(RoundMark.all))
  expect refusal(round_1, :jump_off("ann", 1, mark)) == some(:already_jumped)
  expect refusal(round_1, :jump_off("bo", 2, mark)) == some(:other_round(2))
  expect refusal("{round_1} bo:O cy:O", :jump_off("bo", 1, mark)) == some(:other_round(1))
  expect refusal("{round_1} bo:O cy:O", :jump_off("ann", 2, mark)) == some(:not_in_jump_off)
  expect refusal("{round_1} bo:r", :jump_off("bo", 1, mark)) == some(:retired)
  expect refusal(all_level, :jump_off("ann", 1, mark)) == some(:no_jump_off)
}

test "a jump-off takes none of the main competition's entries, and nothing once it's won" {
  event = each(Event.raise(170), Event.pass("ann", 170), Event.retire("ann"), Event.start_jump_off)
  expect refusal("{all_level} jump-off", event) == some(:jump_off_has_started)
  won: Text = "{all_level} jump-off ann:r bo:r"
  expect scripted(won).is_over() and not scripted("{all_level} jump-off").is_over()
  expect refusal(won, each(Event.end, Event.jump_off("cy", 1, :cleared))) == some(:jump_off_is_won)
}
