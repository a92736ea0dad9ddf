// Getting around: the links in the header, and the way back from an address that has no screen.
import test_tabs { css, role }
import server/scenarios
import ./account { joined }
import ./helpers { Class }
import ./main { play }

with scenarios, test_tabs

test "Today opens a teacher's line, and a parent's verses" {
  play(() => {
    class = Class.on_second_sunday()
    for screen in ["windows", "class", "term", "people", "account", "children/{class.eve}"] {
      tab = class.teacher.open_tab("/{screen}")
      tab.click("Today")
      expect tab.texts(css("h1")) == ["Who to hear next"]
    }

    for screen in ["windows", "account"] {
      tab = class.ann.open_tab("/{screen}")
      tab.click("Today")
      expect tab.texts(css("h1")) == ["Eve's verses"]
    }
  })
}

// Each link's name, where it leads, and whether only a teacher is shown it.
const links: List<(Text, Text, Bool)> = [
  ("Our Window", "/", false),
  ("Today", "/", false),
  ("Windows", "/windows", false),
  ("Class", "/class", true),
  ("Term", "/term", true),
  ("People", "/people", true),
  ("Your account", "/account", false),
]

type Reader = newcomer | parent | teacher | admin

test "every link in the header opens its screen, from every other, for everyone who is shown it" {
  set_time_limit(2m)
  play(() => {
    (reader, class) = (each(Reader.all), Class.on_second_sunday())
    client = match reader {
      :newcomer => joined("mal")
      :parent => class.ann
      :teacher => class.helper
      :admin => class.teacher
    }

    shown = links.filter(link => not link.2 or reader is :teacher | :admin)
    tab = client.open_tab("/")
    expect tab.count(css(".shell > header a")) == shown.size
    for (name, address, _) in shown {
      expected = client.open_tab(address).screen()
      for (_, start, _) in shown {
        tab.visit(start)
        tab.click(role(:link, name))
        expect tab.screen() == expected and tab.is_visible("Sign out")
        expect tab.texts(css("header nav [aria-current]"))
          == shown[1..shown.size - 1].filter(link => link.1 == address).map(link => link.0)
      }
    }
  })
}

test "an address that has no screen leads back to Today" {
  play(() => {
    tab = Class().ann.open_tab("/nowhere")
    expect tab.is_visible("There's nothing at this address.")
    tab.click("Go to the window")
    expect tab.texts(css("h1")) == ["Eve's verses"]
  })
}
