import tasks
import server/scenarios { TestClient, kill, start }
import ../share/rates { Rates, spring_rates }
import ./books
import ./drafts { drafted, set_rates, version_of }
import ./main { play }
import ./people { actuary, agent }
import ./state { BookName }

pub fn review_of(ada: TestClient, id: Str) -> Seen<Review> {
  Seen.of(Review { version: version_of(ada, id), replaces: ada.send(Server.books.list()).size })
}

pub fn publish_book(ada: TestClient, name: BookName, rates: Rates) {
  _ = ada.send(Server.publishing.publish(review_of(ada, drafted(ada, name, rates))))
}

test "a published draft becomes the current book, and only the actuary can publish" with scenarios {
  play(() => {
    (ada, ann) = (actuary(), agent("ann"))
    publish_book(ada, "Spring", spring_rates())
    publishing =
      Server.publishing.publish(review_of(ada, ada.send(Server.drafts.start(1, "Summer"))))
    expect ann.send(publishing) fails e and e.kind is :forbidden
    expect ada.send(publishing) == 2
    expect ann.send(Server.books.list()).map(book => (book.name, book.rates))
      == [("Summer", spring_rates()), ("Spring", spring_rates())]
    expect ada.send(Server.drafts.list()).is_empty()
    expect ada.send(publishing) fails e and e.message == "That draft has been published or deleted."
  })
}

test "a draft isn't published if it has been edited since it was reviewed" with scenarios {
  play(() => {
    ada = actuary()
    id = drafted(ada, "Spring", spring_rates())
    seen = review_of(ada, id)
    set_rates(ada, id, Rates { ..spring_rates(), cap: 90 })
    expect ada.send(Server.publishing.publish(seen)) fails e
      and e.message.contains("has been edited")
  })
}

test "of three drafts that are published at once, only one replaces the book" with scenarios {
  play(() => {
    ada = actuary()
    reviews = ["A", "B", "C"].map(name => review_of(ada, drafted(ada, name, spring_rates())))
    simulate(only: [], () => {
      replies = tasks.map_index(3, i => ada.post_call(Server.publishing.publish(reviews[i])))
      expect replies.count(reply => reply.status() == 200) == 1
      expect replies.count(reply => reply.contains("Another rate book has just been published"))
        == 2
    })
  })
}

test "a book is published once, even if the call is sent again after a restart" with scenarios {
  play(() => {
    ada = actuary()
    publishing = Server.publishing.publish(review_of(ada, drafted(ada, "Spring", spring_rates())))
    same_call = ada.with_header("idempotency-key", "first-book")
    expect same_call.send(publishing) == 1
    kill()
    start([])
    expect same_call.send(publishing) == 1
    expect ada.send(Server.books.list()).map(book => book.rates) == [spring_rates()]
  })
}
