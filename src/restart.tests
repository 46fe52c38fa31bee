// What r does.
import extra/term_ui as ui
import server/scenarios
import ./exhibit { Exhibit }
import ./flight
import ./keyboard { Key }
import ./main as program
import ./screen { has_line }
import ./visit { Action, Visit, opening_screen }

test "r forgets the last pick, which 1 remembers" {
  var visit = Visit.new(2)
  frame = visit.press("2 bbbbbr")
  expect frame.runs() == opening_screen(2).runs()
  expect frame.text().contains("These 36 people live in Ashmere today.")
  expect frame.text().contains("Marco, born in 2000, is the son of Mina and Tariq.")
  expect has_line(
    visit.press("bbbbb"),
    "Astrid, born in 1875, is Marco's 3rd great-grandmother along 3 lines.",
  )
  expect visit.press("2 bbbbb1bbbbb").text().contains("is Maud's 3rd great-grandmother")
}

test "r works on the page of lines, and while pieces are flying" {
  var visit = Visit.new(2)
  expect visit.press("3{Key.down}ffffft").text().contains(" from Anouk to ")
  expect visit.press("R").runs() == opening_screen(2).runs()
  expect ui.highlighted_text(visit.press("3")).contains("Bruno")

  visit.session.send_keys("f")
  _ = visit.render()
  _ = visit.next_frame()
  expect visit.app.flight is not none
  visit.session.send_keys("r")
  expect visit.render().runs() == opening_screen(2).runs()
  expect visit.session.next_timeout() is none
  expect visit.next_frame().runs() == opening_screen(2).runs()
}

test "a step right after r doesn't keep the beat of the step before" {
  var used = Visit.new(2), fresh = Visit.new(2)
  used.session.send_keys("b")
  _ = used.render()
  used.session.advance(flight.frame_time / 2)
  _ = used.render()
  used.session.send_keys("rb")
  fresh.session.send_keys("b")
  for _ in 0..50 {
    expect used.render().runs() == fresh.render().runs()
    used.session.advance(flight.frame_time / 2)
    fresh.session.advance(flight.frame_time / 2)
  }
}

type Actions = List<Action> where it.size <= 10

test "after r, the same keys give the same screens as in a new exhibit" (
  seed: Int,
  is_unattended: Bool,
  earlier: Actions,
  later: Actions,
) {
  var used = Visit.new(seed, is_unattended: is_unattended)
  _ = used.press(each("{Key.right}", "2 mt", "3{Key.down}ff"))
  for action in earlier { _ = used.act(action) }
  used.session.send_keys(if used.app.shows_help { "rr" } else { "r" })
  _ = used.render()
  used.session.resize((80, 24))

  var fresh = Visit.new(seed, is_unattended: is_unattended)
  expect used.render().runs() == fresh.render().runs()
  for action in later {
    // Each would draw a village of its own.
    if action is :key(:n) and not is_unattended { continue }
    expect used.act(action).runs() == fresh.act(action).runs()
  }
}

// Reads the number in the help, and closes that again.
fn Exhibit.village(edit self) -> Int {
  (_, some(rest)) = @press("?").cut_text(" is village ") else panic("the help names the village")
  _ = @press("?")
  rest.cut('.').0.to_int() else panic("it has a number")
}

test "r goes back to the village that --village names, even after n" with scenarios {
  scenarios.run(program.main, autostart: false, () => {
    var exhibit = Exhibit.start("--village 2")
    opening = exhibit.screen()
    expect exhibit.press("nb").contains("1 generation back")
    expect exhibit.press("r") == opening
    expect exhibit.press("?").contains("Ashmere is village 2.")
  })
}

test "with no options, r opens a village at random" with scenarios {
  scenarios.run(program.main, autostart: false, () => {
    var exhibit = Exhibit.start(""), numbers = Set<Int>()
    for _ in 0..10 {
      shown = exhibit.press("r")
      number = exhibit.village()
      var named = Exhibit.start("--village {number}")
      expect shown == named.screen()
      _ = named.press("q")
      numbers.add(number)
    }

    expect numbers.size > 1
  })
}

test "unattended, r starts afresh and keeps the village, even one that was chosen at random"
    with scenarios {
  option = each("--village 2", "")
  scenarios.run(program.main, autostart: false, () => {
    var exhibit = Exhibit.start("{option} --unattended")
    (opening, number) = (exhibit.screen(), exhibit.village())
    expect option == "" or opening.contains("Marco, born in 2000")
    expect exhibit.press("{Key.right}bbbt").contains("Line 1 of ")
    for _ in 0..10 {
      expect exhibit.press("r") == opening and exhibit.village() == number
    }

    expect exhibit.press("q") == opening and exhibit.process.exit_code() is none
  })
}
