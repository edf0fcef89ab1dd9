import server/scenarios { Checkpoint, checkpoint, wait }
import ./answers
import ./helpers/deals { counter, make_offer, new_deal }
import ./helpers/market { new_buyer, new_nursery }
import ./main { play }

// The lines of the mail that someone has been sent.
fn mail_to(name: Str, since: Checkpoint) -> List<Text> {
  wait(10s)
  sent = since.outgoing_calls("MAIL")
    .filter(call => call.text.lower_ascii().contains("{name}@example.com"))
  sent.flat_map(
    call => call.body.lines().filter(line => not line.is_blank()).map(line => Text(line))
  )
}

test "the other side is mailed when an offer is made, and when it's closed" with scenarios {
  play(() => {
    (nursery, bea) = (new_nursery(), new_buyer("Bea"))
    var since = checkpoint()
    id = make_offer(nursery, bea, [(nursery.rose, 1)])
    link: Text = "https://app.example/offers/{id}"
    expect mail_to("gil", since) == ["Bea Gardens has made you an offer.", link]
    expect mail_to("bea", since).is_empty()

    since = checkpoint()
    match each(0..3) {
      0 => {
        nursery.gil.send(Server.answers.accept(id, ""))
        expect mail_to("bea", since) == ["Gil Nursery has accepted your offer.", link]
      }
      1 => {
        nursery.gil.send(Server.answers.decline(id, ""))
        expect mail_to("bea", since) == ["Gil Nursery has declined your offer.", link]
      }
      else => {
        bea.send(Server.answers.withdraw(id))
        expect mail_to("gil", since) == ["Bea Gardens has withdrawn their offer.", link]
      }
    }

    expect since.outgoing_calls("MAIL").size == 1
  })
}

test "the other side is mailed once when a counter-offer is sent, and once when it's closed"
    with scenarios {
  play(() => {
    (nursery, bo, first) = new_deal()
    wait(10s)
    var since = checkpoint()
    id = counter(nursery, first, [(nursery.rose, 6)])
    link: Text = "https://app.example/offers/{id}"
    expect mail_to("bo", since) == ["Gil Nursery has made you a counter-offer.", link]
    expect since.outgoing_calls("MAIL").size == 1

    since = checkpoint()
    match each(0..3) {
      0 => {
        bo.send(Server.answers.accept(id, ""))
        expect mail_to("gil", since) == ["Bo Gardens has accepted your counter-offer.", link]
      }
      1 => {
        bo.send(Server.answers.decline(id, ""))
        expect mail_to("gil", since) == ["Bo Gardens has declined your counter-offer.", link]
      }
      else => {
        nursery.gil.send(Server.answers.withdraw(id))
        expect mail_to("bo", since) == ["Gil Nursery has withdrawn their counter-offer.", link]
      }
    }

    expect since.outgoing_calls("MAIL").size == 1
  })
}
