// Says how far a walker's count has got.
import ../../src/books { Book }
import ./wording { laps_text }

pub view CountStatus(book: Book) {
  match book.counted {
    some(count) if book.is_confirmed => <span class="status success">
      "{laps_text(count)} confirmed"
    </span>
    some(count) => <span class="status warning">"{laps_text(count)} so far"</span>
    none => <span class="status">"No laps counted yet"</span>
  }
}
