import test_tabs { BrowserTab, css, open_blank_tab }
import ../office {
  at_first, enter, in_chromium, open_office, show_record, suggested, supporter_in_row,
}

with test_tabs

test "a lower limit takes amounts away, and is still there after a reload" {
  tab = open_office()
  enter(tab, "Contribution limit", "830.49")
  expect suggested(tab)[0] == "$100 $150 $200" and suggested(tab)[5] == "No letter"
  enter(tab, "Contribution limit", "830.50")
  tab.reload()
  expect suggested(tab)[0] == "$150 $200 $250"
}

test "a limit may have a comma" {
  tab = open_office()
  enter(tab, "Contribution limit", "2,100")
  expect suggested(tab)[5] == "$350 $750 $1,000"
}

test "a limit that isn't an amount changes nothing" {
  tab = open_office()
  for typed in ["", "lots", "0", "-5", "12.3456", "1000001"] {
    enter(tab, "Contribution limit", typed)
    tab.press("tab")
    expect suggested(tab) == at_first
    expect tab.value("Contribution limit") == typed
  }

  tab.reload()
  expect tab.value("Contribution limit") == "1000.00"
}

test "a mistyped limit isn't guessed at, and the page says which limit it's using" {
  set_time_limit(120s)
  refusal = "Enter an amount such as 1500, without the $. The limit is still $1,000."
  tab = open_office()
  expect not tab.is_visible(refusal)
  enter(tab, "Contribution limit", "12,50")
  expect tab.is_visible(refusal) and suggested(tab) == at_first
  enter(tab, "Contribution limit", "1,000")
  expect not tab.is_visible(refusal)
}

test "a limit of $500 that's refused doesn't give a file under the old limit" {
  tab = open_office()
  tab.type("Contribution limit", "$500")
  tab.click("Download for mail merge")
  expect tab.downloads().is_empty()
}

fn open_in(language: Str) -> BrowserTab {
  tab = open_blank_tab(browser: language)
  tab.set_language(language)
  tab.visit("/")
  in_chromium(tab)
}

// The example in the one message that's showing, just as it's written there.
fn example(tab: BrowserTab) -> Text {
  [message] = tab.texts(css(".refusal")) else panic("one field should be refused")
  rest = message.cut_text("such as ").1 else panic("its message should have an example")
  rest.cut_text(", ").0
}

test "the limit takes its message's example, in French, German and English" {
  set_time_limit(120s)
  for (language, refused) in [("fr", "1,500"), ("de", "1,200"), ("en-US", "$900")] {
    tab = open_in(language)
    enter(tab, "Contribution limit", "700")
    enter(tab, "Contribution limit", refused)
    expect tab.has_text(css(".refusal"), "The limit is still $700.")
    enter(tab, "Contribution limit", example(tab))
    expect tab.texts(css(".refusal")) == []
    tab.reload()
    expect tab.value("Contribution limit") == "1500.00"
    tab.close()
  }
}

// Between them, these have each decimal mark, each way of grouping digits, and digits of their own.
const languages: List<Text> = ["en-US", "en-IN", "fr", "de", "de-CH", "pt-BR", "ar-EG", "fa", "ja"]

test "each field with an example takes it as the same sum, in any language" {
  set_time_limit(240s)
  for language in languages {
    tab = open_in(language)
    enter(tab, "Contribution limit", "700")
    for (field, saved_as) in [
      ("Contribution limit", "limit"),
      ("Gift in dollars", "amount"),
      ("Dollars a month", "monthly"),
    ] {
      if field == "Gift in dollars" { show_record(tab, supporter_in_row(1)) }

      enter(tab, field, "$900")
      shown = example(tab)
      sum = "\"{saved_as}\":{shown.replace(",", "")}.00"
      before = times_saved(tab, sum)
      enter(tab, field, shown)
      expect (language, tab.texts(css(".refusal"))) == (language, [])
      expect times_saved(tab, sum) == before + 1
    }

    tab.close()
  }
}

fn times_saved(tab: BrowserTab, text: Str) -> Int {
  saved = tab.stored(:local, "campaign") else panic("a limit has been entered")
  saved.split_text(text).list().size - 1
}
