import test_tabs { css }
import server/scenarios
import ./account { signed_in }
import ./main { play }
import ./people { invited }
import ./plots
import ./trials

with scenarios

test "a breeder loads a sample that has a walk, spans and disputes" with test_tabs {
  play(() => {
    admin = signed_in("admin")
    tab = admin.open_tab("/")
    tab.click("Load a sample trial")
    expect tab.count(css(".field a")) == 48
      and tab.texts(css(".field .is-disputed")) == ["102", "306"]
    expect tab.count(css(".stop")) > 0 and tab.count(css(".field .is-pinned")) > 0
    tab.click("Plot 102: In dispute")
    expect tab.has_text(css(".reports"), "Tomas Berg: “Two open flowers")

    listed = admin.send(Server.plots.list(admin.send(Server.trials.list())[0].id))
    expect Pea.all.all(pea => listed.count(plot => plot.variety == pea.title) == 4)
  })
}

test "a scout can't load the sample" with test_tabs {
  play(() => {
    ann = invited("ann").0
    expect not ann.open_tab("/").is_visible("Load a sample trial")
    expect ann.send(Server.sample.load("UTC")) fails e and e.kind is :forbidden
  })
}
