// Plays the example under "Trying it" in README.md, with the sheet that's printed there.
import test_tabs { css, open_tab }
import server/scenarios
import ./helpers/accounts { invite_by_form, sign_in_by_form }
import ./helpers/bridge_page { choose_sheet }
import ./helpers/clock { set_date }
import ./main { play }

const readme: [u8] = embed "../README.md"

fn example_sheet() -> Text {
  (_, some(rest)) = readme.cut_bytes("```csv\n") else panic("README.md has no sheet")
  rest.cut_bytes("```").0.utf8_lossy().lines().map(line => Text(line.trim())).join("\n")
}

// Returns the words, once it has found that README.md quotes them.
fn quoted(words: Str) -> Text {
  expect readme.contains("\"{words}\"")
  words
}

test "the README's example runs as shown, in any year" with scenarios, test_tabs {
  play(() => {
    set_date(each("2027-01-09", "2028-02-29", "2031-10-25", "2099-12-31"))
    tab = open_tab("/")
    sign_in_by_form(tab, "admin", "a-password")
    tab.click("Your account")
    tab.click("People")
    tab.visit("/reset#{invite_by_form(tab, "bea", :biologist)}")
    tab.type("Password", "a-password")
    tab.click("Set password")
    tab.click(quoted("Sign in with it"))
    sign_in_by_form(tab, "bea", "a-password")

    tab.click(quoted("Add a bridge"))
    tab.type("Name", "Mill Creek")
    tab.type("Structure number", "B-1")
    tab.click("Add")
    choose_sheet(tab, example_sheet())
    tab.click("Import")

    week = quoted("Oct 22 – Oct 28")
    promise = quoted("Check for bats. If it's empty: Oct 1 – Nov 4, 5 weeks.")
    tab.type(quoted("Job length in weeks"), "3")
    [window] = tab.texts(css(".windows li")) else panic("there should be one window")
    expect window.starts_with(quoted("Oct 1 – Oct 21 · 3 weeks"))
    expect tab.texts(css(".openings li > div")) == ["{week} {quoted("More room")} {promise}"]

    tab.type("Job length in weeks", "5")
    expect tab.is_visible(
      quoted("No window is long enough. The longest is Oct 1 – Oct 21, 3 weeks.")
    )
    expect tab.texts(css(".openings li > div"))
      == ["{week} {quoted("Would fit the job")} {promise}"]
  })
}
