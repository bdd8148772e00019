// The command line. Each command reads what it's given, and puts its answer together from what the
// other modules decide.
must only panic explicitly

import cli
import io
import system
import ./clearance { Limit }
import ./fitment { Spacer }
import ./marking
import ./rake_limit { RakeLimit }
import ./ranking { Top }
import ./ratings { Tables }
import ./refusal { Refusal }
import ./report
import ./requirement
import ./rules { Brief }
import ./search { Query }
import ./sets { Axles }
import ./setup { Setup }
import ./studio
import ./tires
import ./units { MarkedInches }
import ./wheels

// No file is read twice, so an answer never mixes two versions of one that's being replaced.
claim before studio.each_record(_, file, _) { studio.each_record(name: file) never called }
claim never uses files except [studio.each_record]

// Decodes tire and wheel markings, and proposes other sizes. Put quotes around a marking that has a
// space in it.
type Command =
  | decode(markings: Markings, Decode)  // print the nominal dimensions of each tire or wheel
  // print how far each edge moves when a new tire and wheel replace the first two
  | compare(tire: Text, wheel: Text, new_tire: Text, new_wheel: Text, Compare)
  // list the catalog's alternatives to a tire and wheel, best first
  | suggest(tire: Text, wheel: Text, Suggest)
  // list the catalog's matched sets for both axles, best first
  | sets(front_tire: Text, front_wheel: Text, rear_tire: Text, rear_wheel: Text, Sets)

type Markings = List<Text> where it.size > 0

data Decode {
  studio: cli.File?,  // the studio's folder, to look up what the ratings mean
}

data Compare {
  studio: cli.File?,  // the studio's folder, to check the new pair against its limits
  car: Text?,         // which row of cars.csv has the limits
  load: Text?,        // the lowest load index that will do, if it isn't the current tire's
  speed: Text?,       // the lowest speed symbol that will do, if it isn't the current tire's
}

data Suggest {
  studio: cli.File,    // the studio's folder
  car: Text,           // which row of cars.csv has the limits
  load: Text?,         // the lowest load index that will do, if it isn't the current tire's
  speed: Text?,        // the lowest speed symbol that will do, if it isn't the current tire's
  rim: MarkedInches?,  // list only wheels of this diameter
  spacer: Spacer?,     // a spacer's thickness, for the wheels that need it or that it brings closer
  top: Top = 10,       // how many to list
}

data Sets {
  studio: cli.File,  // the studio's folder
  front: Text,  // which row of cars.csv has the front axle's limits
  rear: Text,  // which row of cars.csv has the rear axle's limits
  front_load: Text?,  // the lowest load index for the front, if it isn't its current tire's
  rear_load: Text?,  // the lowest load index for the rear, if it isn't its current tire's
  speed: Text?,  // the lowest speed symbol for both axles, if it isn't each current tire's
  rake: RakeLimit = usual_rake,  // how far the rake may change, either way
  rim: MarkedInches?,  // list only sets whose front wheel has this diameter
  top: Top = 10,  // how many to list
}

const usual_rake = RakeLimit { length: 3 }

Command is cli.Cli
Decode is cli.Cli { studio as "--studio DIR" }

Compare is cli.Cli {
  studio as "--studio DIR", car as "--car NAME", load as "--load INDEX", speed as "--speed SYMBOL"
}

Suggest is cli.Cli {
  studio as "--studio DIR",
  car as "--car NAME",
  load as "--load INDEX",
  speed as "--speed SYMBOL",
  rim as "--rim INCHES",
  spacer as "--spacer MM"
}

Sets is cli.Cli {
  studio as "--studio DIR",
  front as "--front NAME",
  rear as "--rear NAME",
  front_load as "--front-load INDEX",
  rear_load as "--rear-load INDEX",
  speed as "--speed SYMBOL",
  rake as "--rake MM",
  rim as "--rim INCHES"
}

// What a command prints. If nothing fits, the program then exits with 1.
data Answer { text: Text, fits: Bool = true }

fn decode(markings: [Text], options: Decode) -> Text {
  var tables: Tables? = none
  if options.studio?.path() is some(folder) { tables = studio.read_tables(folder) }
  markings
    .map(text => {
      describe(text, tables) catch problem { fail Refusal.of_value(text, problem.message) }
    })
    .join("\n")
}

fn describe(text: Str, tables: Tables?) -> Text {
  report.tire(tires.parse(text), tables) catch :not_a_tire {
    report.wheel(wheels.parse(text)) catch :not_a_wheel { fail marking.Problem.unrecognized }
  }
}

fn read_brief(folder: Path, current: Setup, car_name: Str, load: Text?, speed: Text?) -> Brief {
  claim if succeeds { is_brief_for(result, folder, current, car_name, load, speed) }

  car = studio.find_car(studio.read_cars(folder), car_name)
  needed = requirement.choose(studio.read_tables(folder), current.tire, load, speed, "--load")
  Brief { current, car, needed }
}

// The brief has the current pair, the named car's limits, the folder's tables and the right
// required ratings.
spec fn is_brief_for(
  brief: Brief,
  folder: Path,
  current: Setup,
  car_name: Str,
  load: Text?,
  speed: Text?,
) -> Bool {
  brief.current == current
    and brief.car.name == car_name
    and any studio.read_cars(from) returned cars {
      from == folder and cars.get(car_name) == brief.car
    }
    and any studio.read_tables(from) returned tables {
      from == folder and tables == brief.needed.tables
    }
    and requirement.has_chosen_ratings(brief.needed, current.tire, load, speed)
}

fn compare(current: Setup, new: Setup, options: Compare) -> Answer {
  claim if succeeds { answers_compare(result, current, new, options) }

  comparison = report.comparison(current.fitment, new.fitment)
  folder = options.studio?.path() else {
    if (options.car else options.load else options.speed) is not none {
      fail Refusal("--studio is needed", "it has the limits for --car, --load and --speed")
    }

    return Answer { text: comparison }
  }

  name = options.car else fail Refusal("--car is needed", "it picks one of the studio's limits")
  Brief { car, needed, .. } = read_brief(folder, current, name, options.load, options.speed)
  broken_limits = Limit.all
    .filter(limit => not car.keeps(limit, current.fitment, new.fitment))
    .map(limit => report.broken_limit(limit, car, current.fitment, new.fitment))

  objections = broken_limits
    + report.shortfalls(needed, new.tire.ratings)
    + report.wrong_kind(current.tire.kind, new.tire.kind)
  Answer { text: "{comparison}\n{report.verdict(car, objections)}", fits: objections.is_empty() }
}

// The new pair fits just if it meets the rules that suggestions do, and the verdict says so. With
// no studio there's nothing to judge, but an option that asks for a verdict is never ignored.
spec fn answers_compare(answer: Answer, current: Setup, new: Setup, options: Compare) -> Bool {
  if options.studio?.path() is some(folder) {
    options.car is some(name) and any read_brief returned brief {
      is_brief_for(brief, folder, current, name, options.load, options.speed)
        and answer.fits == rules.meets_rules(brief, new.tire, new.fitment)
        and any report.verdict returned verdict {
          answer.text.ends_with(verdict) and report.gives_verdict(verdict, answer.fits)
        }
    }
  } else {
    answer.fits and options.car is none and options.load is none and options.speed is none
  }
}

fn suggest(current: Setup, options: Suggest) -> Answer {
  // It searches the studio's whole catalog, for just what the options ask.
  claim before search.best_alternatives(catalog, query, top) {
    from = options.studio.path()
    is_brief_for(query.brief, from, current, options.car, options.load, options.speed)
      and query.rim == options.rim
      and query.spacer == options.spacer
      and top == options.top
      and any studio.read_catalog(source) returned read { source == from and read == catalog }
  }

  // The answer begins with the listing of what was found, and fits just if there's an alternative.
  claim if succeeds {
    any search.best_alternatives(catalog, query, _) returned found {
      result.text.starts_with(report.alternatives(catalog, query.brief, found))
        and result.fits == search.has_alternative(catalog, query)
    }
  }

  folder = options.studio.path()
  brief = read_brief(folder, current, options.car, options.load, options.speed)
  query = Query { brief, rim: options.rim, spacer: options.spacer }
  catalog = studio.read_catalog(folder)
  found = search.best_alternatives(catalog, query, options.top)
  Answer {
    text: report.alternatives(catalog, query.brief, found)
      + report.unjudged_tires(catalog, query.brief.needed, rim => query.wants_rim(rim)),
    fits: not found.best.is_empty(),
  }
}

fn suggest_sets(front: Setup, rear: Setup, options: Sets) -> Answer {
  // It searches the studio's whole catalog, with each axle's own limits and ratings.
  claim before sets.best_sets(catalog, axles, top) {
    are_axles_for(axles, front, rear, options)
      and top == options.top
      and any studio.read_catalog(from) returned read {
        from == options.studio.path() and read == catalog
      }
  }

  // The answer begins with the listing of what was found, and fits just if there's a set.
  claim if succeeds {
    any sets.best_sets(catalog, axles, _) returned found {
      result.text.starts_with(report.matched_sets(catalog, axles, found))
        and result.fits == (found.total > 0)
    }
  }

  axles = read_axles(front, rear, options)
  catalog = studio.read_catalog(options.studio.path())
  found = sets.best_sets(catalog, axles, options.top)

  // Both axles have the same rating tables, so they can judge the same tires.
  unjudged = report.unjudged_tires(catalog, axles.front.needed, rim => axles.wants_rim(rim))
  Answer {
    text: report.matched_sets(catalog, axles, found) + unjudged,
    fits: not found.best.is_empty(),
  }
}

// This can't call read_brief for each axle, since that would read cars.csv and the tables twice.
// Its steps are in read_brief's order, front first, which decides the mistake that's reported.
fn read_axles(front: Setup, rear: Setup, options: Sets) -> Axles {
  claim if succeeds { are_axles_for(result, front, rear, options) }

  folder = options.studio.path()
  cars = studio.read_cars(folder)
  front_car = studio.find_car(cars, options.front)
  tables = studio.read_tables(folder)
  front_needs =
    requirement.choose(tables, front.tire, options.front_load, options.speed, "--front-load")
  rear_car = studio.find_car(cars, options.rear)
  rear_needs =
    requirement.choose(tables, rear.tire, options.rear_load, options.speed, "--rear-load")
  Axles {
    front: Brief { current: front, car: front_car, needed: front_needs },
    rear: Brief { current: rear, car: rear_car, needed: rear_needs },
    max_rake: options.rake.length,
    front_rim: options.rim,
  }
}

spec fn are_axles_for(axles: Axles, front: Setup, rear: Setup, options: Sets) -> Bool {
  folder = options.studio.path()
  is_brief_for(axles.front, folder, front, options.front, options.front_load, options.speed)
    and is_brief_for(axles.rear, folder, rear, options.rear, options.rear_load, options.speed)
    and axles.max_rake == options.rake.length
    and axles.front_rim == options.rim
}

fn run(command: Command) -> Answer {
  // The answer is the named command's, for the tires and wheels in the order that they were given.
  claim if succeeds {
    match command {
      :decode(_, _) => result.fits
      :compare(tire, wheel, new_tire, new_wheel, options) => {
        any compare(current, new, passed) returned answer {
          setup.is_read_from(current, tire, wheel)
            and setup.is_read_from(new, new_tire, new_wheel)
            and passed == options
            and result == answer
        }
      }
      :suggest(tire, wheel, options) => any suggest(current, passed) returned answer {
        setup.is_read_from(current, tire, wheel) and passed == options and result == answer
      }
      :sets(front_tire, front_wheel, rear_tire, rear_wheel, options) => {
        any suggest_sets(front, rear, passed) returned answer {
          setup.is_read_from(front, front_tire, front_wheel)
            and setup.is_read_from(rear, rear_tire, rear_wheel)
            and passed == options
            and result == answer
        }
      }
    }
  }

  match command {
    :decode(markings, options) => Answer { text: decode(markings, options) }
    :compare(tire, wheel, new_tire, new_wheel, options) => {
      compare(setup.parse(tire, wheel), setup.parse(new_tire, new_wheel), options)
    }
    :suggest(tire, wheel, options) => suggest(setup.parse(tire, wheel), options)
    :sets(front_tire, front_wheel, rear_tire, rear_wheel, options) => {
      suggest_sets(
        setup.parse(front_tire, front_wheel),
        setup.parse(rear_tire, rear_wheel),
        options,
      )
    }
  }
}

fn main() -> u8 {
  // The command line is always read. If it isn't a command, that's reported, with cli's exit code.
  claim cli.read<Command> called
  claim after cli.read<Command> failed _ { cli.report called }
  claim every cli.report returned code { result == code }

  claim before run(command) {
    any cli.read<Command> returned given { given == command }
  }

  claim after cli.read<Command> returned _ { run called }
  claim if run failed _ { result == 2 and io.write_stdout never called }

  // Unless the output is lost, it's the whole answer, and the exit code says whether that fits.
  claim every run returned answer {
    if io.write_stdout failed _ {
      result == 3
    } else {
      io.printed() == answer.text.bytes and result == if answer.fits { 0 } else { 1 }
    }
  }

  command = cli.read<Command>("stance") catch e { return cli.report(e) }
  answer = run(command) catch e { return report_error(2, e.message) }
  io.write_stdout(answer.text) catch e { return report_error(3, "the output is incomplete: {e}") }
  if answer.fits { 0 } else { 1 }
}

// Prints the message on standard error, with any control characters escaped, and returns the code.
fn report_error(exit_code: u8, message: Str) -> u8 {
  io.report(exit_code, "stance: {system.unquoted_line(message)}")
}
