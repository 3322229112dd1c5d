// Keeps what the looks have shown so far. It knows nothing of frames, so it takes a look with a
// mixed wind like any other.
part of story

type Journal { latest: Look, ledger: Ledger, looks: List<Census>, leaps: List<Leap> = [] }
  claim 0.0 <= @latest.time == @ledger.time
  claim identical(@latest.calms, ledger.calms_of(@ledger.points))

fn Journal.new(start: Look) -> Journal {
  proved require start.time == 0.0

  ledger = Ledger(start.calms)
  first = Census { time: start.time, wind: start.wind, points: ledger.points }
  Journal { latest: start, ledger, looks: [first] }
}

// Returns the latest look, with its ids.
fn Journal.census(self) -> Census {
  Census { time: @latest.time, wind: @latest.wind, points: @ledger.points }
}

fn Journal.record(edit self, weather: Weather, look: Look) {
  proved require @latest.time < look.time
  claim identical(@latest, look) and identical(@ledger.start, old @ledger.start)
  claim ledger.keeps_past(old @ledger, @ledger)

  step = Step(@latest, look)
  (gone, new) = (meeting.pairs_gone(weather, step), meeting.pairs_new(weather, step))
  @ledger.record(look.time, look.calms, step.origins, gone, new)

  // A calm point that has still gone far, after so close a look, took no route.
  for index, calm in look.calms {
    if step.origins[index] is some(origin) and distance(@latest.calms[origin], calm) > max_drift {
      @leaps.push(Leap { time: look.time, id: @ledger.points[index].id })
    }
  }

  @latest = look
  @looks.push(@census())
}
