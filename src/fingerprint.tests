import ./conversion { Status }
import ./model { Value }

fn fingerprint_of(losses: [Loss]) -> Text {
  var fingerprint = Fingerprint()
  for loss in losses { fingerprint.add(loss) }
  fingerprint.text()
}

fn loss_of(status: Status, id: Str, field: Str, take value: Value, take becomes: Value?) -> Loss {
  item = Item { status, content_type: "article", id }
  Loss { item, finding: Finding { trouble: :loss, step: 0, field, value, becomes } }
}

test "lists of losses that differ in any one way have different fingerprints" {
  losses = [
    loss_of(:live, "a", "minutes", :text("7"), none),
    loss_of(:draft, "a", "minutes", :text("7"), none),
    loss_of(:live, "b", "minutes", :text("7"), none),
    loss_of(:live, "a", "byline", :text("7"), none),
    loss_of(:live, "a", "minutes", :integer(7), none),
    loss_of(:live, "a", "minutes", :list(["7"]), none),
    loss_of(:live, "a", "minutes", :text("7"), :integer(7)),
  ]

  var seen = Set<Text>()
  for first in losses {
    expect seen.add(fingerprint_of([first]))
    for second in losses { expect seen.add(fingerprint_of([first, second])) }
  }
}
