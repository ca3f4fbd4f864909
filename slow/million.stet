// Fills the server to its limit of a million records. This takes about three minutes.
import ../test/driver
import ../test/largest_sizes

fn main() {
  driver.with_server("4G", () => {
    client = driver.connect()
    largest_sizes.check_long_chain(client, 999_999)
    driver.check(client, "STORE BIN", "ERR limit ")
    driver.check(client, "CLEAR PART", "OK 999999")
    driver.check(client, "STORE BIN", "OK")
  })
}
