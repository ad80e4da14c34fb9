// For a table that's usually too short to need its paging controls.
import fields
import extra/data_table { Query }

// It keeps them while it has a second page, and while it would at the usual size, so that someone
// who has chosen a larger one can change back.
pub fn is_needed<T: fields.Fields + Owned + Copy>(table: data_table.table<T>) -> Bool {
  table.page_count > 1 or table.records.size > Query {}.page_size
}
