// Reading a bridge's wheel, and importing a sheet from its page.
import math
import test_tabs { BrowserTab, css }
import ../../share/calendar { Status }

// Returns how each of the wheel's rings shows a week, from the outside in.
pub fn rings(tab: BrowserTab, week: Int) -> List<Text> {
  ["both", "birds", "bats"].map(ring => {
    classes = tab.attribute(css("#week-{week} .{ring}"), "class") else ""
    Status.all.filter(status => classes.contains("is-{status.name}")).map(it => it.name).join("")
  })
}

// How the wheel shows October 1 to 7, 8 to 14 and 15 to 21.
pub fn october_weeks(tab: BrowserTab) -> List<Text> {
  [39, 40, 41].map(week => rings(tab, week)[0])
}

// Reads the weeks in which a mark begins and ends, from the points of its path.
pub fn marked_weeks(tab: BrowserTab, mark: Str) -> (Int, Int) {
  path = (tab.attribute(css(mark), "d") else never).replace("M", " ").replace("A", " ")
  numbers = path.split(' ').list().filter_map(it => it.to_float())
  (week_at(numbers[0], numbers[1]), week_at(numbers[numbers.size - 2], numbers[numbers.size - 1]))
}

fn week_at(x: F64, y: F64) -> Int {
  ((x.atan2(-y) / math.tau * 52.0).floor().to_int() else never).floor_mod(52)
}

pub fn choose_sheet(tab: BrowserTab, contents: [u8]) {
  tab.click("More")
  tab.click("Import past looks")
  drop_sheet(tab, contents)
}

// For a dialog that's already open.
pub fn drop_sheet(tab: BrowserTab, contents: [u8]) {
  tab.add_file("looks.csv", "text/csv", contents)
  tab.drop_files(css(".drop-zone"), ["looks.csv"])
}
