import test_tabs { css, open_tab }
import ../office/diary { Diary }
import ../office/office { Office }

with test_tabs

// The lags that a site is remembered to have taken, in order.
fn lags_at(seen: Office, site: Site) -> List<Int> {
  var lags = List<Int>()
  for outcome in seen.lag(site).outcomes {
    if outcome is :took(days) { lags.push(days) }
  }

  lags.sorted()
}

test "each lane draws its own site's lag, with the line where the odds turn" {
  seen = Diary {}.replay().office
  tab = open_tab("/")
  for site in Site.all {
    lags = lags_at(seen, site)
    lost = 30 - lags.size
    expect tab.has_text(css(".{site.name} .site"), "Usually {lags[lags.size / 2]} day")
    expect tab.has_text(css(".{site.name} .site"), "Lost {lost} of last 30")

    most = max(lost, lags.map(days => lags.count(other => other == days)).max() else 0)
    for days in 0..=12 {
      cell = ".{site.name} .day:nth-child({days + 1})"
      height = lags.count(other => other == days) * 100 / most
      expect (tab.attribute(css("{cell} .bar"), "style") else "").contains(" {height}%")
      expect (tab.count(css("{cell}.past-cutoff")) == 1)
        == (lags.count(other => other > days) <= lost)
    }
  }
}

test "a mark is in the column for its wait, and needs a call just when it's past the line" {
  seen = Diary { today: 5 }.replay().office
  tab = open_tab("/")
  tab.click("Next week")
  held = holds.all(seen)
  for hold in held.filter(hold => hold.cause == :no_receipt) {
    waited = min(12, 5 - seen.books.entry(hold.place).invoice.delivered_on)
    cell = ".{hold.site.name} .day:nth-child({waited + 1})"
    expect tab.count(css("{cell} [aria-label='Hold {hold.number}']")) == 1
  }

  expect tab.count(css(".past-cutoff .call")) > 0 and tab.count(css(".day .wait")) > 0
  expect tab.count(css(".past-cutoff .wait, .bay .wait, .day:not(.past-cutoff) .call")) == 0
  hidden = tab.texts(css(".more")).sum(text => text.to_int() else 0)
  expect tab.count(css(".mark")) + hidden == held.size
}

test "the console notices that Reno has slowed down and Laredo has sped up" {
  tab = open_tab("/")
  expect tab.has_text(css(".reno .site"), "Usually 1 day")
  expect tab.has_text(css(".laredo .site"), "Usually 7 days")
  for _ in 0..10 { tab.click("Next week") }
  expect tab.has_text(css(".reno .site"), "Usually 6 days")
  expect tab.has_text(css(".laredo .site"), "Usually 1 day")
}
