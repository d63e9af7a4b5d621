// Where the traveler is in the page. It's all in the query string, so that Back and links work on
// any static host.
import router
import ./rules/topics { Topic }

pub live hotel_id = router.query("hotel")
pub live topic = Topic.from_name(router.query("topic") else "")

// With no topic, the hotel opens at its reviews.
pub fn open_hotel(id: Str, at_topic: Topic?) {
  router.step("/?hotel={id}&topic={at_topic?.name else "all"}")
}

pub fn close_hotel() { router.return_to("/") }
