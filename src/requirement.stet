// The lowest ratings that will do: where they come from, and which tires meet them.
import ./ratings { Table, Tables }
import ./refusal { Refusal }
import ./tires { Ratings, Tire }

// The required ratings, and the tables to judge a tire's by.
pub data Requirement { tables: Tables, load: Text, speed: Text }

// Each rating is the current tire's, unless an option names another. `load_option` is what the
// command calls the option that gave `load`.
pub fn choose(
  take tables: Tables,
  current: Tire,
  load: Text?,
  speed: Text?,
  load_option: Str,
) -> Requirement {
  claim if succeeds {
    result.tables == old tables and has_chosen_ratings(result, current, load, speed)
  }

  // It's refused just when a rating isn't given either way, or isn't in its table.
  claim succeeds
    == (is_listed(load else current.ratings?.load, (old tables).loads)
      and is_listed(speed else current.ratings?.speed, (old tables).speeds))

  lowest_load =
    needed_rating(load else current.ratings?.load, tables.loads, load_option, "loads.csv")
  lowest_speed =
    needed_rating(speed else current.ratings?.speed, tables.speeds, "--speed", "speeds.csv")
  Requirement { tables, load: lowest_load, speed: lowest_speed }
}

pub spec fn has_chosen_ratings(
  needed: Requirement,
  current: Tire,
  load: Text?,
  speed: Text?,
) -> Bool {
  is_chosen(needed.load, load, current.ratings?.load)
    and is_chosen(needed.speed, speed, current.ratings?.speed)
}

spec fn is_chosen(needed: Str, option: Text?, marked: Text?) -> Bool {
  match (option, marked) {
    (some(named), _) => needed == named.upper_ascii()
    (none, some(current)) => needed == current.upper_ascii()
    (none, none) => false
  }
}

spec fn is_listed(rating: Text?, table: Table) -> Bool {
  rating is some(named) and any row in table.rows { row.rating == named.upper_ascii() }
}

fn needed_rating(given: Text?, table: Table, option: Str, file: Str) -> Text {
  named = given else fail Refusal("{option} is needed", "the current tire's marking has no ratings")
  rating = named.upper_ascii()
  if not table.has(rating) {
    fail Refusal.of_value(rating, "the required rating isn't in {file}")
  }

  rating
}

pub fn Requirement.accepts(self, offered: Ratings?) -> Bool {
  claim result == is_rated_for(self, offered)

  offered is some(marked) and @accepts_load(marked) and @accepts_speed(marked)
}

pub fn Requirement.can_judge(self, offered: Ratings?) -> Bool {
  offered is some(marked) and @tables.loads.has(marked.load) and @tables.speeds.has(marked.speed)
}

pub fn Requirement.accepts_load(self, offered: Ratings) -> Bool {
  @tables.loads.is_at_least(offered.load, @load)
}

pub fn Requirement.accepts_speed(self, offered: Ratings) -> Bool {
  @tables.speeds.is_at_least(offered.speed, @speed)
}

pub spec fn is_rated_for(needed: Requirement, offered: Ratings?) -> Bool {
  offered is some(marked)
    and ratings.is_listed_from(needed.tables.loads, marked.load, needed.load)
    and ratings.is_listed_from(needed.tables.speeds, marked.speed, needed.speed)
}
