import system { FakeLog, FakeStdout }

test "the demo plays every scenario, reports its saving, and then goes on past a broken step" {
  var stdout = FakeStdout.new()
  code = with Console = edit stdout, Log = FakeLog.new() { main() }
  expect code == 0
  expect stdout.out.utf8_lossy().lines() == [
    "empty shop: [migrate, sign_up]",
    "guest checkout: [migrate, import_catalog, fill_cart, pay]",
    "change of mind: [migrate, import_catalog, sign_up, close_account]",
    "refund: [migrate, import_catalog, sign_up, fill_cart, pay, refund]",
    "delivery: [migrate, import_catalog, sign_up, fill_cart, pay, ship]",
    "return: [migrate, import_catalog, sign_up, fill_cart, pay, ship, refund]",
    "That took 261s, and saved 639s of 900s.",
    "Now refunds are broken.",
    "empty shop: [migrate, sign_up]",
    "guest checkout: [migrate, import_catalog, fill_cart, pay]",
    "change of mind: [migrate, import_catalog, sign_up, close_account]",
    "refund: blocked after 5 steps",
    "delivery: [migrate, import_catalog, sign_up, fill_cart, pay, ship]",
    "return: blocked after 6 steps",
  ]
}
