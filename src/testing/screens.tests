// Reads the lists that several tests look at, and fills in the forms that several use.
import test_tabs { BrowserTab, css }

pub fn lines_of(tab: BrowserTab, selector: Str) -> List<Text> {
  tab.texts(css(selector)).map(text => text.words().list().join(" "))
}

// Reads each date of the calendar as one line, such as "9 Easy No. 101".
pub fn calendar_of(tab: BrowserTab) -> List<Text> { lines_of(tab, ".calendar li") }

pub fn to_check_on(desk: BrowserTab) -> List<Text> { lines_of(desk, ".to-check li") }

pub fn notices_on(tab: BrowserTab) -> List<Text> { lines_of(tab, ".notices li") }

pub fn unseen_on(desk: BrowserTab) -> List<Text> { lines_of(desk, ".unseen li") }

pub fn sign_in_by_form(tab: BrowserTab, name: Str, password: Str) {
  tab.type("Email", "{name}@example.com")
  tab.type("Password", password)
  tab.click("Sign in")
}

pub fn choose_on(tab: BrowserTab, day: Int, typed: Str) {
  tab.click("Choose for Mar {day}, 2027")
  tab.type("Puzzle number", typed)
  tab.click("Choose it")
}
