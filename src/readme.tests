// Plays the example in README.md, press by press. If this has to change, so does that.
import test_tabs { css, open_tab }
import server/scenarios { checkpoint }
import ./account { mailed_code, sign_in_by_form }
import ./main { play }

test "a newcomer publishes a book, invites an agent, saves a quote and tries a draft on it"
    with scenarios, test_tabs {
  play(() => {
    ada = open_tab("/")
    sign_in_by_form(ada, "ada", "a-password")
    ada.click("Drafts")
    ada.type("Name", "Spring")
    ada.click("Start")
    expect ["Base price", "Renewal cap", "Log"].map(field => ada.value(field))
      == ["1000.00", "10.00", "100.00"]
    ada.type("Log", "140")
    for button in ["Save draft", "Publish…", "Publish"] { ada.click(button) }

    since = checkpoint()
    ada.click("People")
    ada.type("Their name", "Ann")
    ada.type("Their email", "ann@example.com")
    ada.click("Invite")
    ann = open_tab("/reset#{mailed_code("ann", since)}", browser: "private")
    ann.type("Password", "a-password")
    ann.click("Set password")
    ann.click("Sign in with it")
    sign_in_by_form(ann, "ann", "a-password")

    ann.click("Quote")
    ann.type("Year built", "2010")
    ann.type("Construction", "Log")
    expect ann.texts(css(".worksheet li > span"))
      == ["$1,000.00", "× 100%", "$1,000.00", "× 140%", "$1,400.00", "$1,400.00"]
    ann.type("Name", "Iris")
    ann.type("Address", "1 Elm St")
    ann.click("Save as a policy")
    expect ann.address() == "/policies/1001"

    ada.click("Drafts")
    ada.type("Name", "Summer")
    ada.click("Start")
    ada.type("Base price", "1200")
    expect ada.has_text(css("tbody tr"), "$1,540.00")
    ada.click("Iris")
    expect ada.texts(css(".waterfall li")) == [
      "The year before $1,400.00",
      "New base price $1,000.00 → $1,200.00 +$280.00",
      "Held back by the cap A rise is limited to 10% −$140.00",
      "New premium +$140.00 (+10%) $1,540.00",
    ]
  })
}
