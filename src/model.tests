// A slow, plain coordinator, written from SPEC.md, README.md and NOTES.md. It uses none of the
// server's code, and judges a position by playing out every line from it.

pub data Spot { board: Text, to_move: Text }
pub type Said = verdict(Text) | boards(Set<Text>)
pub data Entry { worker: Text, spot: Spot, said: Said }

pub fn Spot.after(self, board: Str) -> Spot {
  Spot { board, to_move: if @to_move == "white" { "black" } else { "white" } }
}

pub data Model {
  winner: Text,
  spots: List<Spot>,  // in the order they were first met, which is how the server numbers them
  entries: List<Entry> = [],
  withdrawn: Set<Text> = Set(),
  needed: Int = 1,  // the dispute's `witnesses`
}

pub fn Model.number(self, spot: Spot) -> Int { @spots.find(spot) else panic("it has been met") }

pub fn Model.standing(self, spot: Spot) -> List<Entry> {
  @entries.filter(entry => entry.spot == spot and not @withdrawn.has(entry.worker))
}

pub fn Model.agreed(self, spot: Spot) -> Said? {
  entries = @standing(spot)
  first = try entries.first()
  if entries.all(entry => entry.said == first.said) { first.said } else { none }
}

pub fn Model.is_contested(self, spot: Spot) -> Bool {
  not @standing(spot).is_empty() and @agreed(spot) is none
}

// The lists that more than half of a position's lists agree with.
pub fn Model.majority(self, spot: Spot) -> List<Entry> {
  lists = @standing(spot).filter(entry => entry.said is :boards(_))
  lists.filter(entry => 2 * lists.count(other => other.said == entry.said) > lists.size)
}

// The reports that conclusions rest on. Of verdicts that differ but all deny the win, that's the
// draws, of lists that differ it's the majority, and after any other disagreement there are none.
pub fn Model.believed(self, spot: Spot) -> List<Entry> {
  entries = @standing(spot)
  if not @is_contested(spot) { return entries }
  if entries.all(entry => entry.said is :verdict(verdict) and verdict != "{@winner}_wins") {
    entries.filter(entry => entry.said == :verdict("draw"))
  } else {
    @majority(spot)
  }
}

// Returns false if the report has to be refused for its form.
pub fn Model.record(edit self, take entry: Entry) -> Bool {
  is_verdict = entry.said is :verdict(_)
  if @standing(entry.spot).any(other => (other.said is :verdict(_)) != is_verdict) { return false }
  if entry.said is :boards(boards) {
    for board in boards { @spots.push_unique(entry.spot.after(board)) }
  }

  @entries.push(entry)
  true
}

// How many open positions the cheapest proof needs, or none if there's no proof to try.
pub fn Model.needs(self, spot: Spot, line: List<Spot> = []) -> Int? {
  if line.has(spot) { return none }
  match @believed(spot).first()?.said else return 1 {
    :verdict(verdict) => if verdict == "{@winner}_wins" { 0 } else { none }
    :boards(boards) => {
      counts = boards.keys().filter_map(board => { @needs(spot.after(board), line + [spot]) })

      if spot.to_move == @winner { return counts.min() }
      if counts.size == boards.size { counts.sum() } else { none }
    }
  }
}

pub fn Model.status(self, spot: Spot) -> Text {
  match @needs(spot) {
    none => "not_won"
    some(0) => "won"
    some(_) => "open"
  }
}

pub fn Model.witnesses(self, spot: Spot) -> Int {
  first = @believed(spot).first() else return 0
  if first.said is :boards(_) { @believed(spot).size } else { @standing(spot).size }
}

// Whether it would be left open without some of its witnesses, who are fewer than `needed`.
pub fn Model.is_unchecked(self, spot: Spot) -> Bool {
  if @witnesses(spot) < @needed { return true }
  var without = copy self
  for entry in @believed(spot).first_items(@needed - 1) {
    without.withdrawn.add(entry.worker)
    if without.believed(spot).is_empty() { return true }
  }

  false
}

pub fn Model.is_confirmed(self, spot: Spot) -> Bool {
  checked = Model { ..self, entries: @entries.filter(entry => not @is_unchecked(entry.spot)) }
  @status(spot) != "open" and checked.status(spot) == @status(spot)
}

// Whether it's left open by two verdicts, or by any number of lists.
fn Model.is_due_an_opinion(self, spot: Spot) -> Bool {
  entries = @standing(spot)
  @believed(spot).is_empty() and (entries.size == 2 or entries.any(each => each.said is :boards(_)))
}

// The checks to hand out, in order, if these are the steps of the proof that's shown.
pub fn Model.checks(self, steps: [Int]) -> List<Int> {
  if @status(@spots[0]) == "open" {
    due = @spots.filter(spot => @is_due_an_opinion(spot))
    return if @needed > 1 { due.map(spot => @number(spot)) } else { [] }
  }

  if @is_confirmed(@spots[0]) { return [] }
  steps.filter(at => @is_unchecked(@spots[at])).sorted_by(at => (@witnesses(@spots[at]), at))
}
