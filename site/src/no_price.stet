// What a screen shows in place of prices, if there's no rate book or a home is outside its tables.
import icons { Icon }
import ../../share/rates { no_book_yet }
import ../../src/account

pub view NoBookYet() {
  live me = Server.account.me()

  <div class="empty">
    <p>{no_book_yet}</p>
    if @me?.role == :actuary {
      <a class="button primary" href="/drafts">"Draft the first one"</a>
    }
  </div>
}

pub view NoPriceNotice(reason: Str) {
  <div class="empty no-price" role="status">
    <Icon name={icons.ban}/>
    <strong>"No price"</strong>
    <p>{reason}</p>
  </div>
}
