// Follows the navigator from every position for which README.md promises a score. It takes a few
// minutes, so the gate leaves it out. `stet run` is too slow for it, so build it:
//
//     stet build slow/scores.stet -o tmp/scores && tmp/scores
import parallel
import /src/course { Course }
import /src/rooms { Room }
import /src/voyage { Voyage }

data Outcome { start: Text, score: Int }

fn score_by_following(take voyage: Voyage) -> Int {
  while not voyage.has_arrived() { voyage = Course.plot([], voyage).crossing().after }
  voyage.castle.comfort()
}

fn as_dealt(deal: u32) -> Outcome {
  Outcome { start: "deal {deal}", score: score_by_following(Voyage.deal(deal)) }
}

fn after_each_first_drop(deal: u32) -> List<Outcome> {
  dealt = Voyage.deal(deal)
  Room.all.filter_map(room => {
    dropped = dealt.after(:drop(room)) catch _ { return none }
    if dropped.castle.comfort() < 60 { return none }
    score = score_by_following(Course.plot([copy dealt], dropped).crossing().after)
    Outcome { start: "deal {deal} without the {room.title}", score }
  })
}

// Prints the scores, and returns whether they're all at least 30.
fn report(title: Str, outcomes: [Outcome]) -> Bool {
  average = F64(outcomes.sum(outcome => outcome.score)) / F64(outcomes.size)
  worst = outcomes.min_by(outcome => outcome.score) else panic("there are voyages")
  Console.print(
    "{title}: {outcomes.size} voyages, {average.to_fixed(1)} on average, and {worst.score} at worst"
  )

  poor = outcomes.filter(outcome => outcome.score < 30)
  for outcome in poor { Console.print("  {outcome.start} scores {outcome.score}") }
  poor.is_empty()
}

fn main() -> u8 {
  dropped = parallel.filled_by(20, i => after_each_first_drop(u32(i + 1))).join([])
  are_drops_good = report("Deals 1 to 20, after a first drop", dropped)
  dealt = parallel.filled_by(9000, deal => as_dealt(u32(deal)))
  are_deals_good = report("Deals 0 to 8999", dealt)
  is_average_good = dealt.sum(outcome => outcome.score) >= 68 * dealt.size
  if are_drops_good and are_deals_good and is_average_good { 0 } else { 1 }
}
