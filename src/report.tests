import ./samples { request, sample_plan }

test "a report has the running order, those who wait, and each group's time" {
  report = Report(Sitting(sample_plan([
    request("Gus", "Budget", 100),
    request("Gia", "Budget", 100),
    request("Rita", "Budget", 200),
    request("Rui", "Budget", 200),
    request("Bo", "Fisheries", 90),
  ])))

  expect (report.allotted, report.reserved, report.unused) == (1440, 0, 0)
  expect report.groups[0]
    == GroupTime { name: "Green", spent: 0, remaining: 240, on_this_item: 120 }
  expect report.running_order.map(
    item => item.turns.map(t => "{t.starts_at} {t.speaker} {t.seconds}")
  ) == [["0 Rita 200", "200 Gus 100", "300 Rui 160"], ["460 Bo 90"]]
  expect report.running_order[0].waiting.map(waiting => waiting.speaker) == ["Gia"]
}
