// The page's tests are in page_tests/, with a file for each subject. Those only open the page, so
// this one stays here, or Stet would list the page's modules as untested.
import test_tabs { css, open_tab }

test "the page opens with its five buttons" with test_tabs {
  buttons = open_tab("/").texts(css("button"))
  expect buttons == ["Hide and seek", "Breeze", "Hint", "Sound", "New inn"]
}
