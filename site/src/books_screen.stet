// The published rate books.
import ../../src/books
import ./layout { Layout }

view BooksScreen() at "/" in Layout {
  live published = await Server.books.list()

  <header>
    <h1>"Rate books"</h1>
    <button on.click={Server.sign_out("/")}>"Sign out"</button>
  </header>
  if @published.is_empty() { <p class="empty">"No rate book has been published yet."</p> }
  <ul class="list">
    for book in @published { <li>{book.name}</li> }
  </ul>
}
