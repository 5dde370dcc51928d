import system { FakeLog, FakeStdout }

test "the demo prints three cards and six previews" {
  var stdout = FakeStdout.new()
  code = with Console = edit stdout, Log = FakeLog.new() { main() }
  expect code == 0
  expect stdout.out.utf8_lossy().lines() == [
    "Ada King (Analyst), London",
    "Bo — Tel. 555 0100",
    "Okafor, Jr., Lagos — Tel. (01) 555 0199",
    "",
    `Without nickname  {first} {last} ({title}), {city} — Tel. {phone}`,
    `Without first     {nickname} ({title}), {city} — Tel. {phone}`,
    `Without last      {nickname} ({title}), {city} — Tel. {phone}`,
    `Without title     {nickname}, {city} — Tel. {phone}`,
    `Without city      {nickname} ({title}) — Tel. {phone}`,
    `Without phone     {nickname} ({title}), {city}`,
  ]
}
