// The home's fields and the name of the book, which the quote and renewal screens share.
import editing { Draft }
import ../../share/pricing { Home }
import ../../share/rates { Construction }
import ../../src/books { ShownBook }
import ./form_parts { Field }

pub view HomeFields(edit home: Draft<Home>) {
  <div class="pair">
    <Field label="Year built" inputmode="numeric" value={edit @home.year_built} required/>
    <div>
      <label>
        "Construction"
        <select value={edit @home.construction} required>
          <option value="">"Choose…"</option>
          for kind in Construction.all key kind { <option value={kind}>{kind.label}</option> }
        </select>
      </label>
    </div>
  </div>
}

// Names the book that a price is from. The price follows a newly published book at once, so this
// also warns an agent who may have just read out the old one.
pub view PricedFrom(book: ShownBook) {
  var first_number = book.number

  <p class="muted">"Priced from " <a href="/rates">{book.name}</a></p>
  if book.number != @first_number {
    <p class="alert warning" role="alert">
      "The rate book was replaced while you were working, so check the price again."
    </p>
  }
}
