// Reads the server's replies.
import server/scenarios { Reply }

// Describes one of a reply's lists of things, as in "2 socks in nils, 1 sled in family".
pub fn things_at(reply: Reply, path: Str) -> Text {
  List
    .filled_by(reply.int_at("{path}.size"), at => {
      things = "{path}.{at}"
      "{reply.int_at("{things}.count")} {reply.text_at("{things}.item")} in {reply.text_at("{things}.bag")}"
    })
    .join(", ")
}

// Describes a reply's lines, as in "sled: 1 there + 0, socks: 2 there + 1".
pub fn lines_of(reply: Reply) -> Text {
  var described = List<Text>()
  for bag in 0..reply.int_at("bags.size") {
    for at in 0..reply.int_at("bags.{bag}.lines.size") {
      line = "bags.{bag}.lines.{at}"
      (there, quantity) = (reply.int_at("{line}.already_there"), reply.int_at("{line}.quantity"))
      described.push("{reply.text_at("{line}.item")}: {there} there + {quantity}")
    }
  }

  described.join(", ")
}

// Whether a reopening was refused because of that trip.
pub fn is_stopped_by(reply: Reply, trip: Str) -> Bool {
  id = trip.cut_last('/').1 else panic("that's a path")
  reply.status() == 409
    and reply.text_at("error") == "finished_since"
    and reply.text_at("message").contains(id)
}
