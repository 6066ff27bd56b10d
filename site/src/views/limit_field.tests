import test_tabs { BrowserTab, css, open_blank_tab }
import ../office { enter, in_chromium }

with test_tabs

fn open_in(language: Str) -> BrowserTab {
  tab = open_blank_tab(browser: language)
  tab.set_language(language)
  tab.visit("/")
  in_chromium(tab)
}

// The example in the one message that's showing, just as it's written there.
fn example(tab: BrowserTab) -> Text {
  [message] = tab.texts(css(".refusal")) else panic("one field should be refused")
  rest = message.cut_text("such as ").1 else panic("its message should have an example")
  rest.cut_text(", ").0
}

test "the limit takes its message's example, in French, German and English" {
  set_time_limit(120s)
  for (language, refused) in [("fr", "1,500"), ("de", "1,200"), ("en-US", "$900")] {
    tab = open_in(language)
    enter(tab, "Contribution limit", "700")
    enter(tab, "Contribution limit", refused)
    expect tab.has_text(css(".refusal"), "The limit is still $700.")
    enter(tab, "Contribution limit", example(tab))
    expect tab.texts(css(".refusal")) == []
    tab.reload()
    expect tab.value("Contribution limit") == "1500.00"
    tab.close()
  }
}
