// Steps and questions that several files' page tests share.
import test_tabs { BrowserTab, css, open_blank_tab }
import server/scenarios { wait }
import ../account { sign_in_by_form }

// Opens a screen on a phone, and signs in there as someone who has joined.
pub fn open_on_phone(name: Str, path: Str, width: Int = 390, height: Int = 800) -> BrowserTab {
  tab = open_blank_tab()
  tab.resize(width, height)
  tab.add_touch_screen()
  tab.visit(path)
  sign_in_by_form(tab, name, "a-password")
  tab
}

pub fn set_dish(tab: BrowserTab, food: Str, square: Str) {
  wait(2s)
  tab.click(square)
  tab.click(css("button.food-{food}"))
  tab.click("Set {food} on {square}")
}

// Whether a phone shows this above its bottom bar, with no scrolling. The page is at its top if all
// of its title shows.
pub fn is_above_bar(tab: BrowserTab, target: Str) -> Bool {
  (button, bar) = (tab.bounding_box(target), tab.bounding_box(css("nav")))
  tab.bounding_box(css("h1")).y > 50.0 and bar.y > 700.0 and button.y + button.height < bar.y
}

// Each row of a match's table, with spaces between its cells.
pub fn table_rows(tab: BrowserTab) -> List<Text> {
  width = tab.count(css(".match-table thead th"))
  tab.texts(css(".match-table tbody tr > *")).chunks(width).map(cells => cells.join(" "))
}

// The request that this click sends takes two seconds to arrive.
pub fn click_slowly(tab: BrowserTab, target: Str) {
  tab.set_network(:late_request(2s))
  tab.click(target)
}
