// The current rate book, or the earlier one that the address names.
import locale
import ../../share/money { dollars, percent }
import ../../src/books { ShownBook }
import ./differences { Differences }
import ./layout { Shell }
import ./no_price { NoBookYet }
import ./price_grid { PriceGrid }

view BooksScreen(number: Int? = none) at "/rates" in Shell {
  live published = await Server.books.list()
  live shown = number else @published.size

  <title>"Rates"</title>
  if @published.first_where(book => book.number == @shown) is some(book) {
    <BookTables book={book} is_current={book.number == @published.size}/>
    <div class="columns">
      if @published.first_where(other => other.number == book.number - 1) is some(previous) {
        <section>
          <h2>"Changes from {previous.name}"</h2>
          <Differences was={previous.rates} now={book.rates}/>
        </section>
      }
      <History published={@published} shown={@shown}/>
    </div>
  } else if @published.is_empty() {
    <h1>"Rates"</h1>
    <NoBookYet/>
  } else {
    <p class="empty">"There's no such rate book."</p>
  }
}

view BookTables(book: ShownBook, is_current: Bool) {
  <header>
    <hgroup>
      <h1>{book.name}</h1>
      <p>
        "Book {book.number}, published {locale.moment_date(book.published_at)} by {book.publisher}"
      </p>
    </hgroup>
  </header>
  if not is_current {
    <p class="alert warning">
      "This book has been replaced, so nothing more can be priced from it."
    </p>
  }
  if not book.note.is_blank() { <blockquote class="note">{book.note}</blockquote> }
  <dl class="stats">
    <div>
      <dt>"Base price"</dt>
      <dd>{dollars(book.rates.base)}</dd>
      <dd>"A year, before the multipliers"</dd>
    </div>
    <div>
      <dt>"Renewal cap"</dt>
      <dd>{percent(book.rates.cap)}</dd>
      <dd>"The most that an unchanged home rises"</dd>
    </div>
    if book.rates.minimum is some(minimum) {
      <div>
        <dt>"Minimum premium"</dt>
        <dd>{dollars(minimum)}</dd>
        <dd>"The least that a home is quoted"</dd>
      </div>
    }
  </dl>
  <section>
    <hgroup>
      <h2>"Full yearly prices"</h2><p>"A home of any other age or construction gets no price."</p>
    </hgroup>
    <PriceGrid rates={book.rates} key={book.number}/>
  </section>
}

view History(published: [ShownBook], shown: Int) {
  <section>
    <h2>"All rate books"</h2>
    <ul class="list history">
      for book in published {
        <li>
          <div>
            <a href="/rates?number={book.number}" aria-current={if book.number == shown { "page" }}>
              {book.name}
            </a>
            <small>{locale.moment_date(book.published_at)}</small>
          </div>
          if book.number == published.size { <span class="badge success">"Current"</span> }
        </li>
      }
    </ul>
  </section>
}
