// A mark is stopped once if something done elsewhere has changed whom the official's screen calls.
import calls { Seen }
import random { Rng }
import test_tabs { BrowserTab, css }
import server/scenarios { TestClient, wait }
import ../share/heights { Height, metres }
import ./account { joined, signed_in }
import ./card { Event }
import ./helpers/meet { Meet, address_of, started_meet }
import ./helpers/moves { Move, after_move, call_for, finish_closely, new_competition, next_turn }
import ./helpers/screens { call_order, open_athlete }
import ./history
import ./main { play }
import ./paper { Paper }
import ./passes
import ./scoring { Turn }

const reason =
  "That wasn't saved, because this has changed since you opened it. Please check it and try again."

fn told(meet: Meet) -> List<Text> { meet.history().reversed().map(it => it.text) }

fn ann_passes(meet: Meet) {
  meet.ann.send(Server.passes.pass(meet.id, 0, meet.ann_id, 150))
}

fn pass_slowly(tab: BrowserTab, name: Str, targets: [Str]) {
  open_athlete(tab, name)
  tab.set_network(:late_request(4s), only: "/_calls/passes/pass")
  for target in targets { tab.click(target) }
  tab.click("Done")
}

// Expects the first press to be stopped, and the second to save this athlete's first miss.
fn expect_one_stop(meet: Meet, tab: BrowserTab, name: Str) {
  before = told(meet)
  expect call_order(tab)[0] == name
  tab.click("Missed")
  expect told(meet) == before and tab.is_visible(reason)
  tab.click("Missed")
  expect told(meet) == before + ["{name} missed 1.50 on the 1st try"] and not tab.is_visible(reason)
}

fn expect_no_stop(meet: Meet, tab: BrowserTab, name: Str) {
  before = told(meet)
  tab.click("Missed")
  expect told(meet) == before + ["{name} missed 1.50 on the 1st try"] and not tab.is_visible(reason)
}

test "a pass that comes during the official's slow save stops their next mark"
    with scenarios, test_tabs {
  play(() => {
    meet = started_meet()
    tab = meet.officials_tab()
    pass_slowly(tab, "Cy", ["Pass 1.60"])
    ann_passes(meet)
    expect call_order(tab)[0] == "Ann"
    wait(8s)
    expect told(meet) == ["The bar was set at 1.50", "Ann passed 1.50", "Cy passed 1.60"]
    expect_one_stop(meet, tab, "Bo")
  })
}

test "a pass that comes during a slow mark stops the next, which would have gone to that athlete"
    with scenarios, test_tabs {
  play(() => {
    meet = started_meet()
    tab = meet.officials_tab()
    tab.set_network(:late_request(2s), only: "/_calls/scoring/record")
    tab.click("Cleared")
    meet.bo.send(Server.passes.pass(meet.id, 0, meet.bo_id, 150))
    wait(4s)
    tab.set_network(:ok)
    expect told(meet)[1..] == ["Bo passed 1.50", "Ann cleared 1.50 on the 1st try"]
    expect_one_stop(meet, tab, "Cy")
  })
}

test "the official's own slow pass doesn't stop their next mark" with scenarios, test_tabs {
  play(() => {
    meet = started_meet()
    tab = meet.officials_tab()
    is_for_ann = each(false, true)
    if is_for_ann {
      pass_slowly(tab, "Ann", ["Pass 1.50 now", "Pass this height"])
    } else {
      pass_slowly(tab, "Cy", ["Pass 1.60"])
    }

    wait(8s)
    expect_no_stop(meet, tab, if is_for_ann { "Bo" } else { "Ann" })
  })
}

test "a double click or tap doesn't get past the stop" with scenarios, test_tabs {
  play(() => {
    meet = started_meet()
    tab = meet.officials_tab()
    ann_passes(meet)
    wait(2s)
    if each(false, true) {
      tab.double_click("Missed")
    } else {
      for _ in 0..2 { tab.tap("Missed") }
    }

    expect meet.history().size == 2 and tab.is_visible(reason)
    wait(1s)
    expect_no_stop(meet, tab, "Bo")
  })
}

fn go_back_slowly(tab: BrowserTab) {
  tab.set_network(:late_request(2s), only: "/_calls/history/get")
  tab.back()
}

test "a pass that's shown late after the browser's Back stops the next mark"
    with scenarios, test_tabs {
  play(() => {
    meet = started_meet()
    tab = meet.officials_tab()
    tab.click("Set-up")
    wait(2s)
    if each(false, true) {
      go_back_slowly(tab)
      ann_passes(meet)
    } else {
      ann_passes(meet)
      tab.set_network(:offline)
      tab.back()
    }

    expect call_order(tab)[0] == "Ann"
    tab.set_network(:ok)
    wait(8s)
    expect_one_stop(meet, tab, "Bo")
  })
}

test "going Back stops nothing if nobody has passed" with scenarios, test_tabs {
  play(() => {
    meet = started_meet()
    tab = meet.officials_tab()
    tab.click("Set-up")
    wait(2s)
    go_back_slowly(tab)
    wait(8s)
    expect_no_stop(meet, tab, "Ann")
  })
}

test "nothing is stopped on a screen that calls the next athlete from the start"
    with scenarios, test_tabs {
  play(() => {
    meet = started_meet()
    tab = meet.officials_tab()
    has_shown_pass = each(false, true)
    if not has_shown_pass { tab.click("Set-up") }
    ann_passes(meet)
    wait(2s)
    if has_shown_pass { tab.click("Set-up") }
    if has_shown_pass and each(false, true) { tab.back() } else { tab.click("Go to the card") }
    expect call_order(tab)[0] == "Bo"
    wait(2s)
    expect_no_stop(meet, tab, "Bo")
  })
}

test "a mark that the server refuses is the one stop" with scenarios, test_tabs {
  play(() => {
    meet = started_meet()
    tab = meet.officials_tab()
    tab.set_network(:late_request(1s), only: "/_calls/scoring/record")
    tab.click("Missed")
    ann_passes(meet)
    wait(4s)
    expect tab.is_visible("Ann has already passed 1.50.")
    expect_no_stop(meet, tab, "Bo")
  })
}

test "a pass that the athlete entered first stops the next mark, though the official's was refused"
    with scenarios, test_tabs {
  play(() => {
    meet = started_meet()
    tab = meet.officials_tab()
    pass_slowly(tab, "Ann", ["Pass 1.50 now", "Pass this height"])
    ann_passes(meet)
    wait(8s)
    expect_one_stop(meet, tab, "Bo")
  })
}

test "the stop waits for the next mark, unless the official chooses who jumps or raises the bar"
    with scenarios, test_tabs {
  play(() => {
    meet = started_meet()
    tab = meet.officials_tab()
    ann_passes(meet)
    wait(2s)
    match each("passes ahead", "is leaving", "chooses", "raises") {
      "passes ahead" => {
        pass_slowly(tab, "Cy", ["Pass 1.60"])
        wait(1h)
        expect_one_stop(meet, tab, "Bo")
      }
      "is leaving" => {
        tab.set_network(:late_request(1s), only: "/_calls/competitions/setup")
        tab.click("Set-up")
        tab.press("x")
        wait(4s)
        expect meet.history().size == 2
      }
      "chooses" => {
        tab.click("Let Cy jump now")
        expect_no_stop(meet, tab, "Cy")
      }
      else => {
        for id in [meet.bo_id, meet.cy_id] { meet.jump(id, 150, "O") }
        wait(2s)
        for target in ["Raise the bar", "Missed"] { tab.click(target) }
        expect told(meet).last() == "Ann missed 1.55 on the 1st try"
      }
    }
  })
}

test "the official's acts stop nothing when several wait to be saved" with scenarios, test_tabs {
  play(() => {
    meet = started_meet()
    tab = meet.officials_tab()
    tab.set_network(each(:late_request(1s), :late_reply(1s), :lost_request(2), :lost_reply(1)))
    tab.click("Cleared")
    open_athlete(tab, "Bo")
    for target in ["Pass 1.50 now", "Pass this height", "Done"] { tab.click(target) }
    wait(20s)
    expect_no_stop(meet, tab, "Cy")
  })
}

test "a miss that calls the same athlete again, or an opening height, stops nothing"
    with scenarios, test_tabs {
  play(() => {
    meet = started_meet()
    for id in [meet.bo_id, meet.cy_id] { meet.jump(id, 150, "X") }
    tab = meet.officials_tab()
    is_coming_in = each(false, true)
    if is_coming_in {
      open_athlete(tab, "Ann")
      tab.type("Opening height", "1.60")
      for target in ["Come in at this height", "Done"] { tab.click(target) }
    } else {
      tab.click("Missed")
    }

    tab.click("Cleared")
    expect told(meet).last()
      == "{if is_coming_in { "Bo" } else { "Ann" }} cleared 1.50 on the 2nd try"
  })
}

test "what's done elsewhere stops a mark after a slow correction that ends a choice"
    with scenarios, test_tabs {
  play(() => {
    meet = started_meet()
    meet.jump(meet.cy_id, 150, "X")
    is_pass = each(false, true)
    if not is_pass { ann_passes(meet) }
    meet.bo.send(Server.passes.pass(meet.id, 0, meet.bo_id, 160))
    tab = meet.officials_tab()
    tab.click("Let Cy jump now")
    tab.set_network(:late_request(1s), only: "/_calls/scoring/remove")
    for target in ["Remove: Cy missed 1.50 on the 1st try", "Remove it"] { tab.click(target) }
    if is_pass { ann_passes(meet) } else { meet.remove("Bo passed 1.60") }
    wait(4s)
    expect_one_stop(meet, tab, "Bo")
  })
}

// Anything that the official or an athlete can do, on the official's screen or elsewhere.
type Act = move(Move) | bring_forward(athlete_id: Text)

// A competition on the server, with the paper card that says what it should call.
type Contest { id: Text, official: TestClient, paper: Paper, corrections: Int = 0 }

fn after_act(paper: Paper, act: Act) -> Paper? {
  match act {
    :move(move) => after_move(paper, move)
    :bring_forward(athlete_id) => paper.bringing_forward(athlete_id)
  }
}

fn called_try(paper: Paper) -> Turn? { next_turn(paper, (try paper.called().first()).id, 0) }

// The entry for a mark of the athlete who is called.
fn marking(paper: Paper, is_cleared: Bool) -> Event? {
  turn = try called_try(paper)
  if turn.round is some(round) {
    return :jump_off(turn.athlete_id, round, if is_cleared { :cleared } else { :missed })
  }

  :attempt(turn.athlete_id, turn.height, if is_cleared { :cleared } else { :missed })
}

// Draws something that the paper card allows.
fn any_act(edit rng: Rng, paper: Paper) -> Act {
  (bar, round) = (paper.bar else 148, paper.jump_off().heights.size)
  next = Height(min(bar / 2 * 2 + 2, 300))
  loop {
    id = copy paper.rows[rng.below(paper.rows.size)].id
    act: Act = match rng.below(12) {
      0..=2 => :move(:enter(marking(paper, rng.chance(0.4)) else continue))
      3..=4 if paper.bar is not none => :move(:enter(:pass(id, bar)))
      5 if 150 <= next <= 200 => :move(:enter(:pass(id, next)))
      6
        if 150 <= next <= 200
          and paper.row(id).tally() is none
          and paper.row(id).tries_left() == 3 => :move(:come_in_at(id, next))
      7 if round > 0 or rng.chance(0.3) =>
        :move(:enter(if round > 0 { :jump_off(id, round, :retired) } else { :retire(id) }))
      8 if not paper.written.is_empty() =>
        :move(:remove(paper.written.size - 1 - rng.below(min(paper.written.size, 3))))
      9 if called_try(paper)?.athlete_id != id => :bring_forward(id)
      10 => :move(:enter(:raise(next)))
      11 => :move(:enter(:start_jump_off))
      else => continue
    }

    // Most of what would finish the competition is drawn again.
    if after_act(paper, act) is some(later) and (not later.is_over() or rng.chance(0.2)) {
      return act
    }
  }
}

fn Contest.note(edit self, act: Act) {
  @paper = after_act(@paper, act) else panic("the paper card allows it")
  if act is :move(:remove(_)) { @corrections += 1 }
}

// The screen can't tell this from an athlete's phone.
fn Contest.do_elsewhere(edit self, act: Act) {
  @official.send(match act {
    :move(move) => call_for(@id, @paper, @corrections, move)
    :bring_forward(id) =>
      Server.scoring.bring_forward(@id, Seen.of(next_turn(@paper, id, @corrections)))
  })

  @note(act)
}

fn Contest.entries(self) -> List<Text> {
  @official.send(Server.history.get(@id, none)).latest_first.reversed().map(it => it.text)
}

fn Contest.press(self, tab: BrowserTab, act: Act) {
  match act {
    :bring_forward(id) => tab.click("Let {@paper.row(id).name} jump now")
    :move(:remove(position)) => {
      tab.click("Remove: {@entries()[position]}")
      tab.click("Remove it")
    }
    :move(:enter(:raise(height))) => {
      tab.type("Height in metres", metres(height))
      tab.click(css(".raise button"))
    }
    :move(:enter(:start_jump_off)) => tab.click("Start a jump-off")
    :move(:enter(:attempt(_, _, :cleared) | :jump_off(_, _, :cleared))) => tab.press("o")
    :move(:enter(:attempt(_, _, :missed) | :jump_off(_, _, :missed))) => tab.press("x")
    :move(move) => {
      open_athlete(
        tab,
        @paper.row(move.athlete_who_may_make() else panic("that's all that's left")).name,
      )
      match move {
        :come_in_at(_, height) => {
          tab.type("Opening height", metres(height))
          tab.click("Come in at this height")
        }
        :enter(:pass(_, height)) if height != @paper.bar => tab.click("Pass {metres(height)}")
        :enter(:pass(_, height)) => {
          tab.click("Pass {metres(height)} now")
          tab.click("Pass this height")
        }
        else => for target in ["Retire", "Yes, retire"] { tab.click(target) }
      }
    }
  }
}

// Presses a mark until the athlete who is called has it, and says whether that took two presses.
fn Contest.is_stopped(edit self, edit rng: Rng, tab: BrowserTab) -> Bool {
  mark = marking(@paper, rng.chance(0.6)) else panic("someone is called")
  (name, before) = (copy @paper.called()[0].name, @entries())
  @press(tab, :move(:enter(mark)))
  is_stopped = @entries() == before
  expect tab.is_visible(reason) == is_stopped
  if is_stopped { @press(tab, :move(:enter(mark))) }
  expect @entries().size == before.size + 1 and @entries()[before.size].starts_with("{name} ")
  @note(:move(:enter(mark)))
  is_stopped
}

// Whether the server would still accept `own`, which was pressed before `other` was shown.
fn can_follow(shown: Paper, other: Act, own: Act) -> Bool {
  if other is :move(:remove(_)) { return false }
  later = after_act(shown, other) else panic("it was drawn so")
  is_same_try = match own {
    :bring_forward(id) | :move(:enter(:attempt(id, _, _) | :jump_off(id, _, _))) =>
      next_turn(shown, id, 0) == next_turn(later, id, 0)
    else => true
  }

  is_same_try and after_act(later, own) is not none
}

// The official does one thing on a slow network, and another is done elsewhere, just before or just
// after it arrives. The next mark has to be stopped if the screen then calls another try than the
// one that the official's own act would have led to.
fn Contest.race(edit self, edit rng: Rng, tab: BrowserTab) {
  (shown, own, is_own_first) = (copy @paper, any_act(edit rng, @paper), rng.chance(0.5))
  meant = after_act(shown, own) else panic("it was drawn so")
  met = if is_own_first { copy meant } else { copy shown }
  drawn = List.filled_by(5, _ => any_act(edit rng, met))
  other = drawn.first_where(it => is_own_first or can_follow(shown, it, own)) else return

  tab.set_network(match (is_own_first, rng.chance(0.3)) {
    (true, true) => :late_reply(1500ms)
    (true, false) => :lost_reply(1)
    (false, true) => :lost_request(1)
    (false, false) => :late_request(1500ms)
  })

  @press(tab, own)
  if is_own_first { @note(own) }
  @do_elsewhere(other)
  if not is_own_first { @note(own) }
  wait(4s)
  if tab.is_visible("Done") { tab.click("Done") }

  actual = called_try(@paper) else return
  is_brought_forward = other is :bring_forward(id) and id == actual.athlete_id

  // The screen can't tell whom its correction would have called, so it may stop for any of these.
  is_near_correction = own is :move(:remove(position))
    and other is :move(move)
    and move.athlete_who_may_make() is some(id)
    and (shown.written[position].athlete_id() == id
      or shown.called().find_where(it => it.id == id) is some(0)
      or (shown.brought_forward is not none
        and shown.called().find_where(it => it.id == id) is some(1)))
  is_harmless = other is not :move(:remove(_))
    and not is_near_correction
    and called_try(after_act(met, other) else panic("it was drawn so")) == called_try(met)

  // An entry from elsewhere can put back just what a correction has rubbed out.
  reads_as_before = @paper.rows == shown.rows and actual == called_try(shown)
  is_stopped = @is_stopped(edit rng, tab)
  intended = called_try(meant) else return
  if is_brought_forward or (actual == intended and is_harmless) {
    expect not is_stopped
  } else if called_try(shown) is none {
    // The screen may have called the intended try on the way, but only if that came first.
    expect is_own_first or not is_stopped
  } else if actual != intended and not reads_as_before {
    expect is_stopped
  }
}

// Which try the panel calls, or "" if there's none.
fn shown_try(tab: BrowserTab) -> Text {
  if tab.count(css(".tries")) == 0 { return "" }
  tab.texts(css(".news .eyebrow, .news h2, .uprights .height")).join(" ")
}

// The official looks at another screen and returns on a bad network, and something is done
// elsewhere just before or just after that. The next mark has to be stopped if the screen came up
// with one try and now calls another.
fn Contest.look_away(edit self, edit rng: Rng, tab: BrowserTab) {
  (other, is_before) = (any_act(edit rng, @paper), rng.chance(0.5))
  way_out = copy ["Set-up", "Competitions"][rng.below(2)]
  var first = shown_try(tab)  // Back comes up with this, however briefly.
  tab.click(way_out)
  wait(2s)
  if is_before { @do_elsewhere(other) }
  match rng.below(4) {
    0 => {
      tab.set_network(:offline)
      tab.back()
    }
    1 if way_out == "Set-up" => {
      tab.click("Go to the card")
      first = shown_try(tab)
    }
    else => {
      path = ["/_calls/", "/_calls/board/get", "/_calls/history/get"][rng.below(3)]
      tab.set_network(if rng.chance(0.5) { :late_request(2s) } else { :late_reply(2s) }, only: path)
      tab.back()
    }
  }

  if not is_before { @do_elsewhere(other) }
  tab.set_network(:ok)
  wait(8s)

  if called_try(@paper) is none { return }
  has_changed = first != "" and first != shown_try(tab) and other is not :bring_forward(_)
  is_stopped = @is_stopped(edit rng, tab)
  if has_changed or other is not :move(:remove(_)) { expect is_stopped == has_changed }
}

// A third of the seeds begin where a jump-off is likely.
fn play_contest(seed: Int, rounds: Int, round: fn(edit Contest, edit Rng, BrowserTab)) {
  official = signed_in("admin")
  (id, blank) = new_competition(official, joined("fay"))
  var rng = random.new(seed)
  paper = if seed % 3 > 0 { copy blank } else { finish_closely(edit rng, official, id, blank) }
  var contest = Contest { id, official, paper }
  if contest.paper.allows(:start_jump_off) { contest.do_elsewhere(:move(:enter(:start_jump_off))) }
  tab = official.open_tab(address_of(id))
  for _ in 0..rounds {
    // Most rounds begin with someone called.
    if called_try(contest.paper) is none and rng.chance(0.8) {
      while called_try(contest.paper) is none {
        contest.do_elsewhere(any_act(edit rng, contest.paper))
      }

      tab.reload()
    }

    round(edit contest, edit rng, tab)
  }
}

test "a mark is stopped just when the call was changed elsewhere, whatever was being saved"
    with scenarios, test_tabs {
  set_time_limit(3m)
  play(() => play_contest(each(0..12), 20, (contest, rng, tab) => contest.race(edit rng, tab)))
}

test "a mark is stopped just when the call was changed elsewhere, whatever was being loaded"
    with scenarios, test_tabs {
  set_time_limit(3m)
  play(() => play_contest(each(0..6), 12, (contest, rng, tab) => contest.look_away(edit rng, tab)))
}
