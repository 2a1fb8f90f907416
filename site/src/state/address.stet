// The address bar, and the links that Share gives.
import router
import ../rules/links { Address }
import ../rules/patterns { Pattern }
import ./saving

// A link can name a family, or bring one. Otherwise the page opens where it was left.
pub var arrival = links.arrive(
  Address {
    family: router.query("family"),
    made: router.query("made"),
    kept: router.query("kept"),
  },
  saving.cedar_chest,
)

// A made family that couldn't be saved stays whole in the address, so that a reload still has it.
pub fn show(pattern: Pattern) {
  if pattern.source is :made(code, _) and saving.is_saved(pattern) {
    router.replace("?kept={links.short_name(code)}")
  } else {
    router.replace(link_to(pattern))
  }
}

pub fn link_to(pattern: Pattern) -> Href {
  match pattern.source {
    :book(_) => "?family={pattern.surname.lower_ascii()}"
    :made(code, _) => "?made={code}"
  }
}
