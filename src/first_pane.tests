// The example in README.md, press for press. Change the two together.
import test_tabs { css, open_tab }
import server/scenarios { checkpoint }
import ./account { mailed_code, sign_in_by_form }
import ./main { play }

test "a new teacher gets from no data to the first lit pane" with scenarios, test_tabs {
  set_time_limit(2m)
  play(() => {
    (school, since) = (open_tab("/"), checkpoint())
    sign_in_by_form(school, "admin", "a-password")

    school.click("Start a term")
    school.type("Name of the term", "Spring")
    school.type("Panes for each child", "2")
    school.click("Start the term")

    school.type("Reference", "John 11:35")
    school.type("Words", "Jesus wept.")
    school.click("Add verse")

    school.click("Class")
    school.type("Child's name", "Eve")
    school.click("Add child")

    school.click("Eve")
    school.click("Add a parent")
    school.type("Their name", "Ann")
    school.type("Their email", "ann@example.com")
    school.click("Invite")

    home = open_tab("/reset#{mailed_code("ann", since)}", browser: "private")
    home.type("Password", "another-long-password")
    home.click("Set password")
    home.click("Sign in with it")
    sign_in_by_form(home, "ann", "another-long-password")

    expect home.is_visible("Eve's verses")
    home.click("We practiced this: John 11:35")
    expect home.texts(css("figcaption p")) == ["0 of 2 panes filled"]

    school.click("Today")
    school.click(css(".turn", showing: "Practiced John 11:35"))
    school.click("Confirm John 11:35")

    school.click("Who's next?")
    school.click("Show Spring large")
    expect school.count(css(".pane.lit")) == 1 and school.is_visible("1 of 2 panes filled")
    expect school.is_visible("Jesus wept.")
  })
}
