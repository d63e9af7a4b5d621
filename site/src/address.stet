// Where the traveler is in the page. It's all in the query string, so that Back and links work on
// any static host.
import router
import ./rules/topics { Topic }

pub table Screen | label: Str {
  hotels         | "Hotels"
  compare        | "Compare"
  phrases        | "Phrase list"
  corrections    | "Corrections"
}

pub live screen = Screen.from_name(router.query("screen") else "") else :hotels
pub live hotel_id = router.query("hotel")
pub live topic = Topic.from_name(router.query("topic") else "")

pub fn link_to(to: Screen) -> Href {
  if to == :hotels { "/" } else { "/?screen={to.name}" }
}

// With no topic, the hotel opens at its reviews.
pub fn open_hotel(id: Str, at_topic: Topic?) {
  router.step(router.with_current_query("/?hotel={id}&topic={at_topic?.name else "all"}"))
}

pub fn close_hotel() { router.return_to(link_to(@screen)) }
