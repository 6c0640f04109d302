// A scout's choices for the walk last until the field's day ends, and are nobody else's.
import random
import test_tabs { BrowserTab, css, open_tab }
import server/scenarios { becomes_true, move_clock, wait }
import ./account { sign_in_by_form }
import ./plots
import ./screens { stops }
import ./team { peas, Team, with_team }
import ./trials { Details }

with scenarios, test_tabs

// 101 is due today, and the others will be overdue in three days.
fn with_row(scene: fn(Team)) {
  with_team(plan: "Avola, Bingo, Cleo", team => {
    for (number, day) in [(101, 26), (102, 28), (103, 28)] {
      team.report(team.ann, number, :not_yet, day)
    }

    scene(team)
  })
}

data Shown { next_walk: Text = "1", with_close: Bool = false, from_far_end: Bool = false }

fn choices(tab: BrowserTab) -> Shown {
  Shown {
    next_walk: tab.value("Next walk"),
    with_close: tab.is_checked("Add close plots (0)"),
    from_far_end: tab.is_checked("From the far end"),
  }
}

fn go_to_trials(tab: BrowserTab) { tab.click(css("a.brand")) }

test "a scout's break outlasts a plot's page, a reload and the list of trials, but not the day" {
  with_row(team => {
    tab = team.ann.open_tab("/trials/{team.trial}")
    tab.type("Next walk", "in 3 days")
    tab.click("From the far end")
    expect stops(tab) == "103 102 101"

    tab.click(css(".stake", text: "101"))
    tab.click("Not yet")
    tab.type("Note", "Slugs")
    tab.click("Save report")
    tab.click("Walk")
    match each("stay", "reload", "trials") {
      "reload" => tab.reload()
      "trials" => {
        go_to_trials(tab)
        tab.click("Peas")
      }
      else => {}
    }

    expect choices(tab) == Shown { next_walk: "3", from_far_end: true }
    expect stops(tab) == "103 102 101" and tab.is_visible("2 plots to check today")
    expect choices(team.bo.open_tab("/trials/{team.trial}")) == Shown {}

    other = team.bea.send(Server.trials.add(peas()))
    team.bea.send(Server.plots.lay_out(other, "Dido", 1))
    tab.visit("/trials/{other}")
    expect choices(tab) == Shown {}

    move_clock(24h)
    tab.visit("/trials/{team.trial}")
    expect choices(tab) == Shown {}
  })
}

test "a walk isn't called done by the old break while the new one can't be fetched" {
  with_row(team => {
    tab = team.ann.open_tab("/trials/{team.trial}")
    tab.click("Not yet in 101")
    expect tab.is_visible("Today's walk is done")
    tab.set_network(:offline)
    tab.type("Next walk", "in 3 days")
    expect tab.texts(css("h2.headline")) == ["Updating the walk…"]
    expect becomes_true(5s, () => tab.has_text(css("main"), "The server can't be reached"))

    tab.set_network(:ok)
    wait(10s)
    expect tab.is_visible("2 plots to check today") and tab.count(css("main .alert")) == 0
  })
}

test "a break outlasts a lower limit, but no other is offered beyond the limit or a week" {
  with_team(plan: "Avola, Bingo", team => {
    for number in 101..=102 { team.report(team.ann, number, :not_yet, 28) }
    tab = team.ann.open_tab("/trials/{team.trial}")
    tab.type("Next walk", "in 3 days")
    expect tab.is_visible("2 plots to check today")
    expect team.ann.open_tab("/").is_visible("Nothing to check today")

    team.set_limit(2)
    expect becomes_true(5s, () => tab.is_visible("Monday, Mar 1 · limit 2 days"))
    expect tab.value("Next walk") == "3" and tab.is_visible("2 plots to check today")
    tab.type("Next walk", "tomorrow")
    expect tab.is_visible("No plot needs a look today")
    expect tab.texts(css(".options option")) == ["tomorrow", "in 2 days"]

    team.set_limit(10)
    expect becomes_true(5s, () => tab.texts(css(".options option")).last() == "in 7 days")
  })
}

// A scene begins just after 09:00 in UTC, and the two fields' days end ten hours apart.
table Field | name_shown: Str | first_hour: Int {
  peas      | "Peas"          | 9
  beans     | "Beans"         | 23
}

type Step =
  | choose_break
  | toggle_close
  | toggle_far_end
  | look_at_plots
  | go_back
  | reload
  | reopen_tab
  | change_trial
  | change_scout
  | wait_with_tab_open
  | wait_and_reload
  | wait_and_go_back

// One browser, and what should be chosen in it for each scout, field and day.
data Session {
  tab: BrowserTab,
  scout: Text = "ann",
  field: Field = :peas,
  hours: Int = 0,
  chosen: Map<(Text, Field, Int), Shown> = Map(),
}

fn Session.expected(edit self) -> edit Shown {
  @chosen.get_or_insert((@scout, @field, (@field.first_hour + @hours) / 24), Shown {})
}

fn Session.pass_time(edit self) {
  move_clock(8h)
  @hours += 8
}

fn Session.take_step(edit self, step: Step, days: Int) {
  match step {
    :choose_break => {
      @tab.type("Next walk", if days == 1 { "tomorrow" } else { "in {days} days" })
      @expected().next_walk = "{days}"
    }
    :toggle_close => {
      @tab.click("Add close plots (0)")
      edit expected = @expected()
      expected.with_close = not expected.with_close
    }
    :toggle_far_end => {
      @tab.click("From the far end")
      edit expected = @expected()
      expected.from_far_end = not expected.from_far_end
    }
    :look_at_plots => {
      @tab.click("Plots")
      @tab.click("Walk")
    }
    :go_back | :wait_and_go_back => {
      @tab.click("Plots")
      if step == :wait_and_go_back { @pass_time() }
      @tab.back()
    }
    :reload | :wait_and_reload => {
      if step == :wait_and_reload { @pass_time() }
      @tab.reload()
    }
    :reopen_tab => {
      address = @tab.address()
      @tab.close()
      @tab = open_tab(address)
    }
    :change_trial => {
      @field = if @field == :peas { :beans } else { :peas }
      go_to_trials(@tab)
      @tab.click(@field.name_shown)
    }
    :change_scout => {
      @scout = if @scout == "ann" { "bo" } else { "ann" }
      @tab.click("Your menu")
      @tab.click("Sign out")
      sign_in_by_form(@tab, @scout, "a-password")
      @tab.click(@field.name_shown)
    }
    :wait_with_tab_open => @pass_time()
  }

  wait(3s)
}

test "wherever a scout goes, the walk has just what they chose for that trial that day" {
  set_time_limit(5m)
  with_team(plan: "Avola, Bingo", team => {
    details = Details { ..peas(), name: "Beans", zone: "Pacific/Honolulu" }
    team.bea.send(Server.plots.lay_out(team.bea.send(Server.trials.add(details)), "Dido, Elf", 1))
    var session = Session { tab: open_tab("/trials/{team.trial}") }
    sign_in_by_form(session.tab, "ann", "a-password")

    var chance = random.new(each(0..6)), steps = Step.all[..] + Step.all
    chance.shuffle(edit steps)
    for step in steps {
      choice = [Step.choose_break, :toggle_close, :toggle_far_end][chance.below(3)]
      for next in [choice, step] {
        session.take_step(next, chance.below(3) + 1)
        expected = copy session.expected()
        expect choices(session.tab) == expected
        expect stops(session.tab) == if expected.from_far_end { "102 101" } else { "101 102" }
      }
    }
  })
}

test "Back from a plot's page returns to that place on a long walk" {
  with_team(plan: "Avola, Bingo, Cleo, Dido\n".repeat(10), team => {
    tab = team.ann.open_tab("/trials/{team.trial}")
    tab.resize(390, 800)
    tab.type("Next walk", "in 3 days")
    stake = css(".stake", text: "802")
    tab.hover(stake)
    place = tab.bounding_box(stake).y
    tab.click(stake)
    if each(false, true) {
      tab.click("Not yet")
      tab.click("Save report")
    }

    tab.set_network(:late_reply(8s), only: "walk/board")
    tab.back()
    wait(10s)
    expect (tab.bounding_box(stake).y - place).abs() < 1.0
  })
}
