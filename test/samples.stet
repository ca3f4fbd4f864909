// The values and the data that several scripts use.
import net
import ./driver { check, send_all, send_what_fits }

// A text of this many bytes, in its quotes.
pub fn text_of(size: Size) -> Text { "\"{"x".repeat(size)}\"" }

pub const longest_text = text_of(4_000)

// The longest that a value can be in a line, since each quote is written twice.
pub const all_quotes = "\"{"\"\"".repeat(4_000)}\""

// As many fields as a record type can have, as DEFINE RECORD lists them.
pub const widest_fields = List.filled_by(250, i => "F{i}:TEXT").join(" ")

// REP#1 has CUSTOMER#2, with ORDER#4 and ORDER#3, and CUSTOMER#5, with ORDER#6, which is current.
pub fn set_up_sales(client: net.Conn) {
  send_all(client, [
    "DEFINE RECORD rep name:TEXT",
    "DEFINE RECORD customer no:NUMBER KEY no",
    "DEFINE RECORD order no:NUMBER KEY no",
    "DEFINE CHAIN accounts OWNER rep MEMBER customer OPTIONAL AUTOMATIC ORDER LAST",
    "DEFINE CHAIN orders OWNER customer MEMBER order MANDATORY AUTOMATIC"
      + " ORDER ASCENDING no DUPLICATES NOT ALLOWED",
    "STORE rep name=\"Kim\"",
    "STORE customer no=1",
    "STORE order no=20",
    "STORE order no=10",
    "STORE customer no=2",
    "STORE order no=30",
  ])
}

// BOOK#1 owns this many pages, or as many as there's room for. Returns their number.
pub fn store_book(client: net.Conn, page_count: Size) -> Size {
  send_all(client, [
    "DEFINE RECORD BOOK",
    "DEFINE RECORD PAGE",
    "DEFINE CHAIN C OWNER BOOK MEMBER PAGE OPTIONAL AUTOMATIC ORDER LAST",
    "STORE BOOK",
  ])
  send_what_fits(client, List.filled(page_count, "STORE PAGE"))
}

// So many pages with the longest text take over half of 32 MB.
pub const long_page_count = 4_000

pub fn store_long_pages(client: net.Conn) {
  send_all(client, List.filled(long_page_count, "STORE PAGE T={longest_text}"))
}

// PAGE#2 has a long text, and is in as many chains as there can be, which are all sorted by it.
pub fn store_page_in_every_chain(client: net.Conn) {
  check(client, "DEFINE RECORD BOOK", "OK")
  check(client, "DEFINE RECORD PAGE T:TEXT", "OK")
  rules = "OWNER BOOK MEMBER PAGE OPTIONAL AUTOMATIC ORDER ASCENDING T"
  for i in 0..250 { check(client, "DEFINE CHAIN C{i} {rules}", "OK") }
  check(client, "STORE BOOK", "OK")
  check(client, "STORE PAGE T={longest_text}", "OK PAGE#2")
}
