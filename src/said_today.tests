// What the classroom's screen shows of the verses that were said today.
import calls { Edit }
import random
import test_tabs { BrowserTab, css, open_blank_tab }
import server/scenarios { becomes_true, wait }
import ./account { sign_in_by_form }
import ./children
import ./hearing
import ./helpers { Class, add_verse, editing, reporting, wait_until }
import ./main { play }
import ./parents
import ./people { id_of }
import ./terms
import ./verses { Details }

with scenarios, test_tabs

const john = "John 11:35 / Jesus wept."
const psalm = "Psalm 23:1 / The Lord is my shepherd; I shall not want."
const luke = "Luke 1:37 / For with God nothing shall be impossible."

// All that the large window says, after the term's name.
fn caption(tab: BrowserTab) -> Text {
  tab.texts(css(".large-window :is(p, blockquote), .said-today h2")).join(" / ")
}

fn comes_to_say(tab: BrowserTab, expected: Str) {
  _ = becomes_true(15s, () => caption(tab) == expected)
  expect caption(tab) == expected
}

fn screen_in(zone: Str) -> BrowserTab {
  tab = open_blank_tab(browser: zone)
  tab.set_time_zone(zone)
  tab.visit("/windows/1")
  sign_in_by_form(tab, "admin", "a-password")
  tab
}

test "last week's verse, a report and a try put nothing on the screen" {
  play(() => {
    class = Class.on_second_sunday()
    tab = class.teacher.open_tab("/windows/1")
    expect caption(tab) == "1 of 8 panes filled"
    before = tab.screen()

    class.ann.send(reporting(class.eve, class.psalm))
    class.helper.send(Server.hearing.not_yet(class.noah, calls.Seen.of(class.luke), "Nearly!"))
    wait(15s)
    expect tab.screen() == before
  })
}

test "the screen follows each verse that another teacher confirms, and names nobody" {
  play(() => {
    class = Class.on_second_sunday()
    tab = class.teacher.open_tab("/windows/1")
    class.confirm(class.eve, [class.psalm])
    comes_to_say(tab, "2 of 8 panes filled / {psalm} / 1 verse said today")
    class.confirm(class.noah, [class.psalm])
    comes_to_say(tab, "3 of 8 panes filled / {psalm} / 2 verses said today")
    class.confirm(class.noah, [class.john])
    comes_to_say(tab, "4 of 8 panes filled / {john} / 3 verses said today")

    tab.reload()
    expect caption(tab) == "4 of 8 panes filled / {john} / 3 verses said today"
    expect ["Eve", "Noah", "Admin"].all(name => not tab.screen().contains(name))
  })
}

test "when a verse is taken back, the screen has the last that's left from today" {
  play(() => {
    class = Class.on_second_sunday()
    tab = class.teacher.open_tab("/windows/1")
    class.confirm(class.eve, [class.luke])
    class.confirm(class.noah, [class.psalm])
    comes_to_say(tab, "3 of 8 panes filled / {psalm} / 2 verses said today")
    class.take_back(class.noah, class.psalm)
    comes_to_say(tab, "2 of 8 panes filled / {luke} / 1 verse said today")
    class.take_back(class.eve, class.luke)
    comes_to_say(tab, "1 of 8 panes filled")
  })
}

test "the verse stays when its child leaves, and is shown as it's now listed" {
  play(() => {
    class = Class.on_second_sunday()
    tab = class.teacher.open_tab("/windows/1")
    class.confirm(class.noah, [class.luke])
    class.helper.send(Server.children.set_in_class(class.noah, false))
    comes_to_say(tab, "2 of 5 panes filled / {luke} / 1 verse said today")

    words = "For nothing will be impossible with God."
    _ = class.helper.send(editing(class.luke, Details { ..class.luke.details, words }))
    comes_to_say(tab, "2 of 5 panes filled / Luke 1:37 / {words} / 1 verse said today")
  })
}

fn still_says(tab: BrowserTab, expected: Str) {
  wait(15s)
  expect caption(tab) == expected
  tab.reload()
  expect caption(tab) == expected
}

test "a star changes nothing on the screen, and counts only while it has become a pane" {
  play(() => {
    class = Class.on_second_sunday()
    class.set_share(class.eve, 1)
    tab = class.teacher.open_tab("/windows/1")
    class.confirm(class.eve, [class.psalm])
    still_says(tab, "1 of 5 panes filled")
    class.confirm(class.noah, [class.john])
    comes_to_say(tab, "2 of 5 panes filled / {john} / 1 verse said today")
    class.confirm(class.eve, [class.luke])
    still_says(tab, "2 of 5 panes filled / {john} / 1 verse said today")

    class.set_share(class.eve, none, was: 1)
    comes_to_say(tab, "4 of 8 panes filled / {luke} / 3 verses said today")
    class.change_plan(plan => { plan.share = 2 })
    comes_to_say(tab, "3 of 4 panes filled / {john} / 2 verses said today")
    class.take_back(class.eve, class.john)
    comes_to_say(tab, "3 of 4 panes filled / {luke} / 3 verses said today")
  })
}

test "a child who has left still has their pane counted, and not their star" {
  play(() => {
    class = Class.on_second_sunday()
    class.change_plan(plan => { plan.share = 2 })
    class.confirm(class.eve, [class.psalm])
    class.confirm(class.eve, [class.luke])
    class.helper.send(Server.children.set_in_class(class.eve, false))
    expect caption(class.teacher.open_tab("/windows/1"))
      == "2 of 4 panes filled / {psalm} / 1 verse said today"
  })
}

test "today is by the reader's own calendar" {
  play(() => {
    class = Class.on_second_sunday()
    wait_until(14, hour: 10)
    class.confirm(class.eve, [class.psalm])
    wait_until(14, hour: 12)
    expect caption(screen_in("Europe/London"))
      == "2 of 8 panes filled / {psalm} / 1 verse said today"
    expect caption(screen_in("Pacific/Auckland")) == "2 of 8 panes filled"
  })
}

// The clocks in New York go forward on March 14, so it runs from 05:00 to 04:00 in UTC.
test "a screen that's left on goes from midnight to midnight, even as the clocks change" {
  play(() => {
    class = Class.on_second_sunday()
    tab = screen_in("America/New_York")
    wait_until(15, hour: 3)
    wait(58m)
    class.confirm(class.eve, [class.psalm])
    comes_to_say(tab, "2 of 8 panes filled / {psalm} / 1 verse said today")

    wait(2m)
    class.confirm(class.noah, [class.luke])
    wait(1s)
    expect not caption(tab).contains("2 verses")
    wait(10m)
    expect caption(tab) == "3 of 8 panes filled / {luke} / 1 verse said today"
  })
}

test "a parent's large window, the gallery and the Today screen have neither verse nor count" {
  play(() => {
    class = Class.on_second_sunday()
    class.confirm(class.eve, [class.psalm])
    tab = class.ann.open_tab("/windows/1")
    expect caption(tab) == "2 of 8 panes filled" and not tab.received_text().contains("shepherd")

    screen = class.teacher.open_tab(each("/windows", "/")).screen()
    expect screen.contains("2 of 8 panes filled")
    expect not screen.contains("shepherd") and not screen.contains("said today")
  })
}

test "the verse and the count are left off a printout, and go while the term is finished" {
  play(() => {
    class = Class.on_second_sunday()
    class.confirm(class.eve, [class.psalm])
    tab = class.teacher.open_tab("/windows/1")
    tab.set_printing(true)
    expect caption(tab) == "2 of 8 panes filled"
    tab.set_printing(false)
    expect caption(tab) == "2 of 8 panes filled / {psalm} / 1 verse said today"

    class.helper.send(Server.terms.finish(1))
    comes_to_say(tab, "2 of 8 panes filled")
    class.helper.send(Server.terms.reopen(1))
    comes_to_say(tab, "2 of 8 panes filled / {psalm} / 1 verse said today")
  })
}

test "a teacher who becomes just a parent loses the verse, and keeps the window" {
  play(() => {
    class = Class.on_second_sunday()
    helper_id = id_of(class.teacher, "cy")
    class.teacher.send(Server.parents.link(class.noah, helper_id))
    tab = class.helper.open_tab("/windows/1")
    class.confirm(class.eve, [class.psalm])
    comes_to_say(tab, "2 of 8 panes filled / {psalm} / 1 verse said today")
    class.teacher.send(Server.people.set_role(helper_id, :parent))
    comes_to_say(tab, "2 of 8 panes filled")
  })
}

// Every part of the screen is in view, none covers another, and nothing scrolls.
fn fits_screen(tab: BrowserTab, width: Int, height: Int) {
  parts = [".stained-glass", "figcaption", ".said-today h2", "blockquote", ".said-today p"]
  boxes = parts.map(selector => tab.bounding_box(css(selector)))
  expect boxes.all(box => boxes.count(other => other.overlaps(box)) == 1)
  for box in boxes + [tab.bounding_box(css("html"))] {
    expect box.x >= 0 and box.y >= 0
    expect box.x + box.width <= F64(width) and box.y + box.height <= F64(height)
  }
}

test "a short verse is set large, beside the window" {
  play(() => {
    class = Class.on_second_sunday()
    class.confirm(class.noah, [class.john])
    tab = class.teacher.open_tab("/windows/1")
    tab.resize(1280, 720)
    (glass, words) = (tab.bounding_box(css(".stained-glass")), tab.bounding_box(css("blockquote")))
    expect words.height > 60 and words.x > glass.x + glass.width
    fits_screen(tab, 1280, 720)
  })
}

test "the longest verse leaves everything in view on the classroom's screen, and fits a phone" {
  set_time_limit(2m)
  play(() => {
    class = Class.on_second_sunday()
    (term_name, name, words) = each(
      (Text("Spring"), "Psalm 119:1 ".repeat(5), "Blessed are they all".repeat(100)),
      ("W".repeat(60), "W".repeat(60), "W".repeat(2_000)),
      (Text("Spring"), "W".repeat(60), "\n".repeat(500) + "Amen\n".repeat(300)),
    )

    class.change_plan(plan => { plan.name = term_name })
    class.confirm(class.noah, [add_verse(class.teacher, name, words: words)])
    tab = class.teacher.open_tab("/windows/1")
    tab.resize(1280, 720)
    expect tab.texts(css(".large-window p")) == ["2 of 8 panes filled", "1 verse said today"]
    expect tab.texts(css(".said-today h2")) == [Text(name.trim())]
    expect tab.texts(css("blockquote"))[0].starts_with(words.trim().first_bytes(4))

    fits_screen(tab, 1280, 720)
    expect tab.bounding_box(css(".stained-glass")).height > 500
    expect tab.bounding_box(css("blockquote")).height > 300

    tab.resize(390, 800)
    expect not tab.overflows_horizontally(css("html"))
  })
}

const classroom_screens = [(1024, 768), (1280, 720), (1920, 1080)]

// The span has all of the words, and the blockquote is as much of them as shows.
fn shows_whole(tab: BrowserTab, width: Int, height: Int) {
  (words, shown) = (tab.bounding_box(css("blockquote span")), tab.bounding_box(css("blockquote")))
  expect words.y + words.height <= shown.y + shown.height + 1
  expect not tab.overflows_horizontally(css("blockquote"))
  fits_screen(tab, width, height)
}

const ephesians = "AND BE YE KIND ONE TO ANOTHER, TENDERHEARTED, FORGIVING ONE ANOTHER, EVEN AS GOD FOR CHRIST'S SAKE HATH FORGIVEN YOU."

const psalm_100 = """
  Make a joyful noise unto the Lord,
  all ye lands.
  Serve the Lord with gladness:
  come before his presence with singing.
  Know ye that the Lord he is God:
  it is he that hath made us,
  and not we ourselves;
  we are his people,
  and the sheep of his pasture.
  Enter into his gates with thanksgiving,
  and into his courts with praise:
  be thankful unto him,
  and bless his name.
  """

test "a verse in capitals, and a psalm in lines, are shown to the end" {
  set_time_limit(2m)
  play(() => {
    class = Class.on_second_sunday()
    (name, words) = each(("Ephesians 4:32", ephesians), ("Psalm 100:1-4", psalm_100))
    class.confirm(class.noah, [add_verse(class.teacher, name, words: words)])
    tab = class.teacher.open_tab("/windows/1")
    for (width, height) in classroom_screens {
      tab.resize(width, height)
      shows_whole(tab, width, height)
    }
  })
}

// Words of one length, with the line breaks either spread out or all together.
fn drawn_words(edit rng: random.Rng) -> Text {
  letters = ["W", "ABCDEFGHIJKLMNOPQRSTUVWXYZ", "abcdefghijklmnopqrstuvwxyz"][rng.below(3)]
  (size, word_size) = (if rng.below(2) == 0 { 600 } else { 20 + rng.below(580) }, 2 + rng.below(40))
  var bytes = List.filled_by(size, i => {
    if i % word_size == word_size - 1 { u8(' ') } else { letters[rng.below(letters.size)] }
  })

  is_spread = rng.below(2) == 0
  for i in 0..[0, 7, 15][rng.below(3)] {
    bytes[if is_spread { rng.below(size) } else { i + 1 }] = '\n'
  }

  bytes.utf8_lossy()
}

test "any words of up to 600 characters in up to 16 lines are shown whole, as they change" {
  set_time_limit(5m)
  (width, height) = each(classroom_screens)
  play(() => {
    class = Class.on_second_sunday()
    verse = add_verse(class.teacher, each("Acts 1:8", "W".repeat(60)))
    class.confirm(class.noah, [verse])
    tab = class.teacher.open_tab("/windows/1")
    tab.resize(width, height)

    var rng = random.new(width), listed = copy verse.details
    widest = "W" + "\n".repeat(15) + ("W".repeat(28) + " ").repeat(20) + "AMEN"
    for words in [widest] + List.filled_by(12, _ => drawn_words(edit rng)) {
      change = Edit.of(listed, Details { ..listed, words })
      listed = class.helper.send(Server.verses.update(1, verse.id, change))
      wait(5s)
      expect tab.texts(css("blockquote"))[0].words().list() == words.words().list()
      shows_whole(tab, width, height)
    }
  })
}

test "a short verse is as large after a long one, and on each screen" {
  play(() => {
    class = Class.on_second_sunday()
    class.confirm(class.eve, [add_verse(class.teacher, "Psalm 100:1-4", words: psalm_100)])
    tab = class.teacher.open_tab("/windows/1")
    class.confirm(class.noah, [class.john])
    comes_to_say(tab, "3 of 8 panes filled / {john} / 2 verses said today")
    for i, (width, height) in classroom_screens {
      tab.resize(width, height)
      expect tab.bounding_box(css("blockquote")).height.round() == [64.0, 72.0, 108.0][i]
    }
  })
}
