// Lost plots, on the walk and on a plot's screen.
import test_tabs { css }
import server/scenarios { becomes_true, wait }
import ./team { with_laggards }
import ./trials { february }

with scenarios, test_tabs

test "a lost plot leaves the walk and its counts at once, even if it was checked today" {
  with_laggards(team => {
    tab = team.ann.open_tab("/trials/{team.trial}")
    if each(false, true) { tab.click("Not yet in 103") }
    team.write_off([103], february(20))
    expect becomes_true(5s, () => tab.texts(css(".stake")) == ["104"])
    expect tab.is_visible("1 plot to check today") and tab.is_visible("0 of 1 checked")
    expect tab.texts(css(".field .is-lost")) == ["103"] and tab.texts(css(".ringed")) == ["104"]
    expect tab.is_visible("Plot 103: Lost")

    tab.visit("/")
    expect tab.is_visible("1 plot to check today")
    expect tab.texts(css(".legend li")) == ["Not yet 1", "Pinned down 2", "Lost 1"]
  })
}

test "a tap or an undo from a walk that was opened before the write-off says why it's refused" {
  with_laggards(team => {
    tab = team.ann.open_tab("/trials/{team.trial}")
    is_undo = each(false, true)
    if is_undo { tab.click("Not yet in 103") }
    wait(2s)

    // The stop may leave the screen before the refusal comes.
    tab.set_network(each(:offline, :late_request(5s)))
    tab.click(if is_undo { "Undo 103" } else { "Flowering in 103" })
    team.write_off([103], february(20))
    wait(2s)
    tab.set_network(:ok)
    wait(6s)
    expect tab.is_visible("Plot 103 has been written off.") and tab.texts(css(".stake")) == ["104"]
  })
}
