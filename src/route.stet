// Which cases make up each tour, and which tour a player gets at random.
import ./dealer
import ./levels { Level }
import ./window { Marks }

pub const last_number = 999_999
pub type Number = Int where 0 <= it <= last_number

pub const case_count = 5
pub const case_levels: [Level; case_count] = [:easy, :easy, :normal, :normal, :hard]

pub fn case_seed(number: Number, index: Int) -> u64 { u64(10 * number + index + 1) }

fn scrap_of(number: Number, index: Int) -> Marks {
  dealer.deal(case_levels[index], case_seed(number, index)).notebook.marks
}

// Easy has only about a hundred scraps, so some tours show the same one twice. Those are passed
// over here, and not dealt anew, since a tour that's chosen or saved has to stay as it is.
pub fn random_number() -> Number {
  loop {
    number = Random.below(last_number + 1)
    if scrap_of(number, 0) != scrap_of(number, 1) { return number }
  }
}
