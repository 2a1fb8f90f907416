import test_tabs { BrowserTab, css, open_tab }
import ./player { link, patches, saved_chest, sew_child }
import ./rules/chest { Progress }
import ./rules/made { Made, bells }

with test_tabs

// The path and the query of a whole link.
fn on_this_site(whole: Str) -> Text {
  expect whole.starts_with("http")
  "/" + (whole.cut_text("//").1?.cut('/').1 else "")
}

fn as_shown(tab: BrowserTab) -> List<Text> {
  tab.texts(css(".patch .treasured, .newcomers button, .riddle, #surname"))
    + patches(tab)
    + [tab.name_of(css(".outline")), tab.texts(css(".count"))[0]]
}

test "a shared link opens the same family in another browser, with none of its quilt" {
  set_time_limit(120s)
  family = Made { ..bells, riddle: `<b>Gran’s</b> "favorite" & 100% hers?` }
  tab = open_tab(link(family))
  at_first = as_shown(tab)
  sew_child(tab, "rose", "walter", "water")
  tab.click("Hint")
  tab.click("Share")
  expect tab.is_visible("A link to the Bell family is copied, ready to send.")
  sent = on_this_site(tab.copied() else "")
  expect not sent.lower_ascii().contains(family.legend)

  other = open_tab(sent, browser: "other")
  expect as_shown(other) == at_first and other.texts(css(".riddle")) == [family.riddle]
  expect saved_chest(other).quilts.values() == [Progress {}]
}

test "one of the 24 is shared by its surname" {
  tab = open_tab("/?family=yarrow")
  tab.click("Share")
  expect on_this_site(tab.copied() else "") == "/?family=yarrow"
}
