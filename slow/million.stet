// Fills the server to its limit of a million records. This takes about two minutes.
import ../test/driver

fn main() {
  driver.with_server("4G", () => {
    client = driver.connect()
    driver.check_long_chain(client, 999_999)
    driver.check(client, "STORE BIN", "ERR limit ")
  })
}
