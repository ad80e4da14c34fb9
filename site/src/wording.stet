// Figures and phrases that several screens show.
import ../../share/money { Cents }
import ../../src/books { Book }

pub fn laps_text(count: Int) -> Text { count.with_noun("lap", "laps") }

pub fn total_of(book: Book) -> Cents { book.lines.sum(line => line.share) }

pub view CountStatus(book: Book) {
  match book.counted {
    some(count) if book.is_confirmed => <span class="status success">
      "{laps_text(count)} confirmed"
    </span>
    some(count) => <span class="status warning">"{laps_text(count)} so far"</span>
    none => <span class="status">"No laps counted yet"</span>
  }
}
