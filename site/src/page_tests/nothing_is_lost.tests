// Drawn runs of two tabs, full storage and crashes, compared with a diary of the play.
import random
import test_tabs { BrowserTab, css, open_tab, wait }
import ../catalog
import ../moth { Moth }
import ../puzzle { Puzzle }
import ./support/player { build, go_to, open_cabinet, search_for_three, solve_unaided }
import ./support/saves { all_stored, crash }
import ./support/screen { framed_stars, open_name, shows_notice }

with test_tabs

type Deed = find | nudge | ask | search | start_over | change_puzzle | fill_or_free

// What the player has done, in whichever tab. A moth is its puzzle's number and its name.
data Diary {
  found: Set<(Int, Text)> = Set(),
  helped: Set<(Int, Text)> = Set(),
  starred: Set<(Int, Text)> = Set(),
  searches: Int = 0,
}

fn Diary.act(edit self, tab: BrowserTab, deed: Deed, edit rng: random.Rng) {
  here = open_name(tab)
  number = if here == "Eye" { 0 } else { 1 }
  answers = catalog.puzzles[number].answers
  names = answers.map(answer => Moth(answer.shape).name)
  match deed {
    :find => {
      which = rng.below(answers.size)
      tab.press("s")
      build(tab, answers[which].laid)
      moth = (number, names[which])
      @found.add(moth)
      if not @helped.has(moth) { @starred.add(moth) }
    }
    :nudge => {
      framed = tab.texts(css(".frame .name"))
      tab.press("n")
      if names.first_where(name => not framed.has(name)) is some(name) {
        @helped.add((number, name))
      }
    }
    :ask => {
      tab.press("s")
      build(tab, answers[0].laid[..2])
      tab.click("Am I warm?")
      for name in names { @helped.add((number, name)) }
    }
    :search => {
      search_for_three(tab)
      solve_unaided(tab)
      @searches += 1
      go_to(tab, here)
    }
    :start_over => tab.press("o")
    :change_puzzle => tab.click(if number == 0 { "Later puzzle" } else { "Earlier puzzle" })
    :fill_or_free => {}
  }
}

fn Diary.expect_shown(self, tab: BrowserTab) {
  for number in 0..2 {
    go_to(tab, catalog.names[number])
    moths = tab.texts(css(".frame .name")).map(name => (number, name))
    expect moths.sorted() == @found.keys().filter(moth => moth.0 == number).sorted()
    expect framed_stars(tab) == moths.map(it => if @starred.has(it) { "*" } else { "-" }).join("")
  }

  expect tab.is_visible("Puzzle 2 of {24 + @searches}")
  open_cabinet(tab)
  expect tab.count(css(".case[aria-label^='Wild'][aria-label$='1 star']")) == @searches
}

type Ending = closing | moving | crashing

test "whatever two tabs do as storage fills and empties, just what was earned is kept" {
  set_time_limit(10m)
  seed = each(0..6)
  var rng = random.new(seed), diary = Diary {}, is_full = true
  tabs = [open_tab("/"), open_tab("/")]
  tabs[0].set_storage_full(is_full)
  var deeds: List<Deed> = Deed.all + [:find, :find, :find, :nudge, :search, :fill_or_free]
  rng.shuffle(edit deeds)
  var earlier = List<Map<Text, Text?>>()
  for deed in deeds {
    earlier.push(all_stored(tabs[0]))
    if deed == :fill_or_free {
      is_full = not is_full
      tabs[0].set_storage_full(is_full)
    }

    diary.act(tabs[rng.below(2)], deed, edit rng)
    wait(10ms)
  }

  tabs[0].set_storage_full(false)
  match Ending.all[seed % 3] {
    :closing => for tab in tabs { tab.reload() }
    :moving => for tab in tabs {
      tab.press("p")
      expect not shows_notice(tab)
    }
    :crashing => {
      wait(5s)
      crash(tabs, earlier[rng.below(earlier.size)])
    }
  }

  // A forfeit only shows once its moth is found.
  next = open_tab("/")
  for name in ["Eye", "Noon"] {
    go_to(next, name)
    diary.act(next, :find, edit rng)
  }

  diary.expect_shown(next)
}
