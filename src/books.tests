import test_tabs
import server/scenarios { anonymous }
import ./main { play }
import ./people { agent }

test "a new server has no rate book, and a visitor can't ask" with scenarios, test_tabs {
  play(() => {
    expect agent("ann").open_tab("/").is_visible("No rate book has been published yet.")
    expect anonymous().send(Server.books.list()) fails e and e.kind is :signed_out
  })
}
