// The whole class reads the large window, so nothing from a teacher's other screens may reach it.
import test_tabs { BrowserTab, css }
import server/scenarios { becomes_true, wait }
import ./helpers { Class, march }
import ./main { play }

with scenarios, test_tabs

// Watches the large window for longer than any message lasts.
fn stays_nameless(tab: BrowserTab, progress: Str) {
  for _ in 0..7 {
    expect tab.address() == "/windows/1" and tab.is_visible(progress)
    shown = tab.title() + tab.screen()
    expect ["Eve", "Noah", "star", "share"].filter(word => shown.contains(word)) == []
    wait(1s)
  }
}

test "the news of a star or a pane stays on the child's record" {
  play(() => {
    class = Class.on_second_sunday()
    class.set_share(class.eve, 1)
    (child, news, progress) = each(
      (class.eve, "Eve earned a star!", "1 of 5 panes filled"),
      (class.noah, "Noah filled a pane!", "2 of 5 panes filled"),
    )

    tab = class.teacher.open_tab("/children/{child}")
    tab.click("Confirm Psalm 23:1")
    expect tab.is_visible(news)
    tab.click("Who's next?")
    expect tab.is_visible(news)
    tab.click("Show Spring large")
    stays_nameless(tab, progress)
  })
}

test "the news of a star doesn't follow the Back button, even if it comes late" {
  play(() => {
    class = Class.on_second_sunday()
    class.set_share(class.eve, 1)
    tab = class.teacher.open_tab("/windows/1")
    for link in ["Back", "Class", "Eve"] { tab.click(link) }
    tab.set_network(each(:ok, :late_reply(3s)))
    tab.click("Confirm Psalm 23:1")
    for _ in 0..3 { tab.back() }
    expect becomes_true(5s, () => tab.count(css(".large-window")) == 1)
    stays_nameless(tab, "1 of 5 panes filled")
  })
}

test "the news of a share stays on the Today screen" {
  play(() => {
    class = Class.on_second_sunday()
    class.change_plan(plan => { plan.last_day = march(21) })
    tab = class.teacher.open_tab("/")
    tab.click("Set share to 3 for Eve")
    expect tab.is_visible("Eve's share is now 3 panes.")
    tab.click("Show Spring large")
    stays_nameless(tab, "1 of 7 panes filled")
  })
}

// Each leaves the page with something to say of a child: news, a question, a refusal or lost
// typing.
type Errand =
  | confirm
  | take_back
  | not_yet
  | fit_share
  | set_too_small_share
  | rename_as_another
  | add_twice
  | mark_as_left

// Gets from the Today screen to the errand's last press, and returns what that is.
fn lead_up_to(errand: Errand, tab: BrowserTab) -> Text {
  if errand is :fit_share { return "Set share to 3 for Eve" }
  tab.click("Class")
  if errand is not :add_twice { tab.click("Eve") }
  match errand {
    :confirm => "Confirm Psalm 23:1"
    :take_back => "Take back John 11:35"
    :not_yet => {
      tab.click("Not yet: Psalm 23:1")
      tab.type(css("textarea"), "Nearly, Eve!")
      "Save"
    }
    :set_too_small_share => {
      tab.click("Change share")
      tab.type("Own share", "0")
      "Save"
    }
    :rename_as_another => {
      tab.click("Rename")
      tab.type("Child's name", "Noah")
      "Save"
    }
    :add_twice => {
      tab.type("Child's name", "Eve")
      "Add child"
    }
    else => "Mark as left"
  }
}

// These are the same whichever child a teacher was dealing with, and whatever they did.
const neutral_lines: List<Text> = [
  "Waiting for the server.",
  "There's a message for you. Go back to read it. [Dismiss]",
]

test "whatever a teacher was doing, their large window says only what a fresh one does" {
  set_time_limit(5m)
  play(() => {
    class = Class.on_second_sunday()
    class.change_plan(plan => { plan.last_day = march(21) })
    tab = class.teacher.open_tab("/windows/1")
    before = tab.screen().lines().map(line => Text(line))
    tab.click("Back")
    last_press = lead_up_to(each(Errand.all), tab)
    tab.set_network(
      each(:ok, :late_reply(3s), :late_request(40s), :lost_reply(1), :lost_request(1_000)),
      optional: true,
    )

    tab.click(last_press)
    while tab.address() != "/windows/1" { tab.back() }

    var seen = Set<Text>()
    for _ in 0..30 {
      if tab.count(css(".large-window")) == 1 {
        for line in tab.screen().lines() { _ = seen.add(line) }
      }

      wait(2s)
    }

    after = class.helper.open_tab("/windows/1").screen().lines().map(line => Text(line))
    expect seen.has("Spring")
    for line in seen { expect (before + after + neutral_lines).has(line) }
  })
}

test "a refusal that comes once the window is up is kept for the teacher's own screens" {
  play(() => {
    class = Class.on_second_sunday()
    tab = class.teacher.open_tab("/windows/1")
    tab.click("Back")
    last_press = lead_up_to(:add_twice, tab)
    tab.set_network(:late_reply(3s))
    tab.click(last_press)
    for _ in 0..2 { tab.back() }
    wait(4s)
    expect tab.screen().contains("There's a message for you.")
    stays_nameless(tab, "1 of 8 panes filled")
    tab.click("Back")
    expect tab.screen().contains("Eve is already listed.")
  })
}

test "a large window that's offline says that it's behind" {
  play(() => {
    class = Class.on_second_sunday()
    class.confirm(class.noah, [class.psalm])
    tab = class.teacher.open_tab("/windows/1")
    tab.set_network(:offline)
    expect becomes_true(1m, () => tab.screen().contains("couldn't be brought up to date"))
  })
}
