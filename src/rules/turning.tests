// A breeze turns the shorter way, or clockwise if it faces about.
import server/scenarios
import /src/main { report_of, with_scenes }
import /src/reports { two_whirls, whole_report }

fn report_under_whirl(breeze: Str) -> Text {
  report_of("whirl at 90N 0E radius 120\n{breeze}", "--frames 20")
}

test "a breeze that faces about has the same story farther east" with scenarios {
  set_time_limit(120s)
  east = each(0, 10)
  events = """
    61.82%  #3 source +1 appears at 47.4N {56 + east}.2E
    61.82%  #4 saddle -1 appears at 47.4N {56 + east}.2E
    66.11%  #5 sink +1 appears at 4.8S {20 + east}.4E
    66.11%  #6 saddle -1 appears at 4.8S {20 + east}.4E
    66.52%  #3 source +1 cancels at 4.8S {39 + east}.6E
    66.52%  #6 saddle -1 cancels at 4.8S {39 + east}.6E
    70.23%  #5 sink +1 cancels at 47.4N {3 + east}.8E
    70.23%  #4 saddle -1 cancels at 47.4N {3 + east}.8E
    """
  with_scenes(() => {
    expect report_under_whirl("breeze at 30N {30 + east}E toward NE strength 2\n50% toward SW")
      == whole_report(
        two_whirls("85.6N {126 - east}.9W", "85.3S {119 - east}.8W"),
        events,
        counts: "2 to 4",
      )
  })
}

test "a breeze that faces about as it moves turns clockwise" with scenarios {
  set_time_limit(120s)
  events = """
    72.59%  #3 source +1 appears at 33.8N 33.0E
    72.59%  #4 saddle -1 appears at 33.8N 33.0E
    73.65%  #5 sink +1 appears at 20.9S 6.7W
    73.65%  #6 saddle -1 appears at 20.9S 6.7W
    76.67%  #3 source +1 cancels at 24.6S 27.6E
    76.67%  #6 saddle -1 cancels at 24.6S 27.6E
    77.12%  #5 sink +1 cancels at 30.4N 12.2W
    77.12%  #4 saddle -1 cancels at 30.4N 12.2W
    """
  with_scenes(() => {
    expect report_under_whirl("breeze at 0N 10E toward N strength 2\n50% at 30N 10E toward S")
      == whole_report(two_whirls(), events, counts: "2 to 6")
  })
}

test "a breeze that turns a degree short of facing about goes the shorter way" with scenarios {
  set_time_limit(120s)
  events = """
    29.89%  #3 sink +1 appears at 47.4N 3.8E
    29.89%  #4 saddle -1 appears at 47.4N 3.8E
    33.63%  #5 source +1 appears at 4.8S 39.6E
    33.63%  #6 saddle -1 appears at 4.8S 39.6E
    34.05%  #3 sink +1 cancels at 4.8S 20.4E
    34.05%  #6 saddle -1 cancels at 4.8S 20.4E
    38.40%  #5 source +1 cancels at 47.4N 56.2E
    38.40%  #4 saddle -1 cancels at 47.4N 56.2E
    61.60%  #7 source +1 appears at 47.4N 56.2E
    61.60%  #8 saddle -1 appears at 47.4N 56.2E
    65.95%  #9 sink +1 appears at 4.8S 20.4E
    65.95%  #10 saddle -1 appears at 4.8S 20.4E
    66.37%  #7 source +1 cancels at 4.8S 39.6E
    66.37%  #10 saddle -1 cancels at 4.8S 39.6E
    70.11%  #9 sink +1 cancels at 47.4N 3.8E
    70.11%  #8 saddle -1 cancels at 47.4N 3.8E
    """
  with_scenes(() => {
    expect report_under_whirl("breeze at 30N 30E toward NE strength 2\n50% toward 226")
      == whole_report(two_whirls("85.6N 126.9W", "85.3S 119.8W"), events, counts: "2 to 4")
  })
}
