// The question that a link or an edit brings, when one of them follows the other.
import test_tabs { BrowserTab, css, open_tab, wait }
import ./helpers {
  chess_raised, chess_start, drag, forecast, is_chess_at, is_helped, link_to, link_with_chess_at,
  outcome, short_list, stars, type_in,
}

with test_tabs

// Leaves a round of the short list unfinished, with Chess raised.
fn short_list_under_way() -> BrowserTab {
  tab = open_tab(link_to(short_list))
  drag(tab, chess_start, chess_raised)
  tab
}

// Wins a friend's picnic with Chess low down, and lays out the short list as an edit of it.
fn come_back_by_an_edit(tab: BrowserTab) {
  tab.visit(link_to("Eve: Chess\nFlo: Judo"))
  drag(tab, chess_start, (260.0, 400.0))
  expect stars(tab) == "3 of 3 stars"
  type_in(tab, short_list)
  expect questions(tab) == ["Use the other list's blankets?"]
}

fn questions(tab: BrowserTab) -> List<Text> { tab.texts(css("dialog h2")) }

test "an edit asks about a round that stopped for rain, and either choice outlasts a reload" {
  set_time_limit(120s)
  tab = short_list_under_way()
  wait(181s)
  come_back_by_an_edit(tab)
  keeps = each(false, true)
  tab.click(if keeps { "Keep my round" } else { "Use the other list's blankets" })
  for _ in 0..2 {
    wait(5s)
    if keeps {
      expect is_chess_at(tab, chess_raised) and outcome(tab) == ["Here comes the rain!"]
    } else {
      expect is_chess_at(tab, (260.0, 400.0)) and outcome(tab) == []
      expect forecast(tab) == ["Rain in 3:00"]
    }

    expect questions(tab) == []
    tab.reload()
  }
}

test "a second link's question takes the place of the first's, with its own blankets and help" {
  set_time_limit(120s)
  tab = short_list_under_way()
  for link in [link_with_chess_at(200, is_helped: true), link_with_chess_at(400)] {
    tab.visit(link)
    expect questions(tab) == ["Use the link's blankets?"]
  }

  tab.click("Use the link's")
  wait(5s)
  expect is_chess_at(tab, (260.0, 400.0)) and not is_helped(tab)
  expect forecast(tab) == ["Rain in 3:00"] and questions(tab) == []
}

test "a link's question takes the place of an edit's, which doesn't come back" {
  set_time_limit(120s)
  tab = short_list_under_way()
  come_back_by_an_edit(tab)
  tab.focus("Use the other list's blankets")
  tab.visit(link_with_chess_at(200))
  expect questions(tab) == ["Use the link's blankets?"] and tab.is_focused("Keep my round")
  tab.click("Keep my round")
  expect questions(tab) == []
  tab.reload()
  expect is_chess_at(tab, chess_raised) and questions(tab) == []
}

test "a link that has nothing to ask ends another link's question, but not an edit's" {
  set_time_limit(120s)
  tab = short_list_under_way()
  come_back_by_an_edit(tab)
  off_the_lawn = link_with_chess_at(0)
  tab.visit(off_the_lawn)
  expect questions(tab) == ["Use the other list's blankets?"]

  for link in [link_with_chess_at(200), off_the_lawn] { tab.visit(link) }
  expect questions(tab) == [] and is_chess_at(tab, chess_raised)
}
