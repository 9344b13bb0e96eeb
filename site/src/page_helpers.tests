// Ways for the page tests to read the page and to work it.
import test_tabs { BrowserTab, css }

// Each column as it's drawn, such as "A: 1.2 + 6.5 = 7.7".
pub fn sums(tab: BrowserTab) -> List<Text> {
  List.filled_by(tab.count(css(".column")), at => {
    column = ".column:nth-of-type({at + 1})"
    letter = tab.texts(css("{column} header .tag")).join("")
    blocks = tab.texts(css("{column} li .figure")).join(" + ")
    total = tab.texts(css("{column} .total .figure")).join("")
    "{letter}: {blocks} = {total}"
  })
}
