test "everyone's practice is worth something" (
  practiced: Duration,
  helped: Duration,
  tonight: Duration,
) {
  expect need(Account {
    practiced: practiced.abs(),
    helped: helped.abs(),
    practiced_tonight: tonight.abs(),
  }) > 0
}
