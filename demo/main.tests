import system { FakeLog, FakeStdout }

test "the demo shows each order's values and version at each stage" {
  var stdout = FakeStdout.new()
  code = with Console = edit stdout, Log = FakeLog.new() { main() }
  expect code == 0
  expect stdout.out.utf8_lossy().lines() == [
    `Two orders (rows in each layout: v3:2)`,
    `  order 0, v3: cents=1250 coupon=SPRING`,
    `  order 1, v3: cents=29900 coupon=`,
    `After the changes (rows in each layout: v3:2 v4:0 v5:0 v6:0 v7:1)`,
    `  order 0, v3: cents=1250 tax=19 coupon=none`,
    `  order 1, v3: cents=29900 tax=19 coupon=none`,
    `  order 2, v7: cents=4500 tax=21 coupon=none`,
    `After two writes (rows in each layout: v3:1 v4:0 v5:0 v6:0 v7:2)`,
    `  order 0, v3: cents=1300 tax=19 coupon=none`,
    `  order 1, v7: cents=129900 tax=19 coupon=none`,
    `  order 2, v7: cents=4500 tax=21 coupon=none`,
    `After the sweep (rows in each layout: v7:3)`,
    `  order 0, v7: cents=1300 tax=19 coupon=none`,
    `  order 1, v7: cents=129900 tax=19 coupon=none`,
    `  order 2, v7: cents=4500 tax=21 coupon=none`,
  ]
}
