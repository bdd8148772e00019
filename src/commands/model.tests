// A plain model of compare, suggest and sets. It follows README.md and NOTES.md, works in whole
// micrometers, and calls none of the program's code.
import ./studios { Studio }

// The choices are close together, so that many pairs fit, tie or only just fail.
type Pick = Int where 0 <= it <= 2
type Few<T> = List<T> where it.size <= 8

const prefixes: [Str; 6] = ["", "ST", "T", "P", "LT", "HL"]
type Prefix = Int where 0 <= it <= 5

pub data DrawnTire {
  prefix: Prefix,
  width: Pick,
  sidewall: Pick,
  rim: Pick,
  load: Pick,
  speed: Pick,
}

pub data DrawnWheel { width: Pick, rim: Pick, offset: Pick }
pub data DrawnCar { inner: Pick, outer: Pick, height: Pick, change: Pick, rim: Pick, shares: Pick }

// The studio's files and a command line. The current wheel takes its diameter from the current
// tire.
pub data Job {
  car: DrawnCar,
  tires: Few<DrawnTire>,
  wheels: Few<DrawnWheel>,
  tire: DrawnTire,
  wheel_width: Pick,
  wheel_offset: Pick,
  load: Pick?,
  speed: Pick?,
  rim: Pick?,
  top: Pick?,
}

// Lowest first, which is neither the alphabet's order nor the numbers'.
const loads: [Str; 3] = ["99", "100", "98"]
const speeds: [Str; 3] = ["U", "H", "V"]
const rims: [Str; 3] = ["19", "19.5", "20"]

pub fn DrawnTire.marking(self) -> Text {
  "{prefixes[@prefix]}{@millimeters()}/{@percent()}R{rims[@rim]} {loads[@load]}{speeds[@speed]}"
}

fn DrawnTire.millimeters(self) -> Int { [245, 254, 235][@width] }
fn DrawnTire.percent(self) -> Int { [40, 37, 35][@rim] + [0, 1, -2][@sidewall] }

fn DrawnTire.height(self) -> Int { (38 + @rim) * 12_700 + 2 * @millimeters() * 10 * @percent() }

pub fn DrawnWheel.code(self) -> Text { "{@inches()}Jx{rims[@rim]} ET{@offset_mm()}" }

// The second is just as wide as one of the tires, and wider than the others.
fn DrawnWheel.inches(self) -> Int { [9, 10, 8][@width] }
fn DrawnWheel.offset_mm(self) -> Int { [35, 43, 27][@offset] }

// In the order of cars.csv's columns.
fn DrawnCar.limits(self) -> [Int; 7] {
  (least, greatest) = [(80, 110), (90, 100), (80, 100)][@shares]
  [
    [170, 165, 180][@inner],
    [100, 95, 110][@outer],
    [720, 700, 685][@height],
    [5, 3, 1][@change],
    [18, 19, 20][@rim],
    least,
    greatest,
  ]
}

// The job's car is the coupe, between two that nothing fits.
pub fn Job.studio(self) -> Studio {
  Studio {
    loads: loads.map(load => "{load},700"),
    speeds: speeds.map(speed => "{speed},200"),
    cars: ["first,0,0,0,0,1,0,0", @car_row("coupe"), "last,0,0,0,0,1,0,0"],
    tires: List.filled_by(@tires.size, at => "t{at},{@tires[at].marking()}"),
    wheels: List.filled_by(@wheels.size, at => "w{at},{@wheels[at].code()}"),
  }
}

fn Job.car_row(self, name: Str) -> Text {
  "{name},{@car.limits().map(limit => "{limit}").join(",")}"
}

fn Job.wheel(self) -> DrawnWheel {
  DrawnWheel { width: @wheel_width, rim: @tire.rim, offset: @wheel_offset }
}

// A drawn catalog seldom has the current size. This one has the current wheel first, and every
// other tire in the current size, with the prefix and ratings that were drawn.
pub fn Job.stocked_with_current_size(self) -> Job {
  tires = List.filled_by(@tires.size, at => {
    tire = @tires[at]
    if at % 2 == 0 {
      DrawnTire { ..tire, width: @tire.width, sidewall: @tire.sidewall, rim: @tire.rim }
    } else {
      tire
    }
  })

  wheels = List.filled_by(@wheels.size, at => if at == 0 { @wheel() } else { @wheels[at] })
  Job { ..self, tires, wheels }
}

// Few drawn pairs fit. These are the current tire on every offset, in an opening that only just
// takes some of them.
pub fn Job.stocked_with_each_offset(self) -> Job {
  Job {
    ..self,
    car: DrawnCar { ..@car, height: 0, rim: 0, shares: 0 },
    tires: [@tire],
    wheels: List.filled_by(3, offset => DrawnWheel { ..@wheel(), offset }),
    load: none,
    speed: none,
    rim: none,
  }
}

// The same, but with the current tire under every prefix.
pub fn Job.stocked_with_each_prefix(self) -> Job {
  tires = List.filled_by(prefixes.size, prefix => DrawnTire { ..@tire, prefix })
  Job { ..@stocked_with_each_offset(), tires }
}

pub fn Job.operands(self) -> Text { "'{@tire.marking()}' '{@wheel().code()}'" }

pub fn Job.rating_options(self) -> Text {
  var options = ""
  if @load is some(load) { options.add(" --load {loads[load]}") }
  if @speed is some(speed) { options.add(" --speed {speeds[speed]}") }
  options
}

pub fn Job.listing_options(self) -> Text {
  var options = ""
  if @rim is some(rim) { options.add(" --rim {rims[rim]}") }
  if @top is some(top) { options.add(" --top {top + 1}") }
  options
}

pub fn Job.rows_wanted(self) -> Int {
  if @top is some(top) { top + 1 } else { 10 }
}

// Values of --spacer, and their micrometers. The drawn offsets are 8 and 16 mm apart, so the first
// can put a wheel just where the current one is, and the others leave it as close or only just
// closer.
const spacers: [(Str, Int); 3] = [("8", 8000), ("16", 16_000), ("15.999", 15_999)]

pub data DrawnSpacer { thickness: Pick }

pub fn DrawnSpacer.millimeters(self) -> Str { spacers[@thickness].0 }

fn thickness(spacer: DrawnSpacer?) -> Int {
  if spacer is some(drawn) { spacers[drawn.thickness].1 } else { 0 }
}

// How far outward of the hub's face the tire's inner and outer edges are, and then the rim's.
fn edges(tire: DrawnTire, wheel: DrawnWheel, spacer: DrawnSpacer? = none) -> [Int; 4] {
  middle = thickness(spacer) - 1000 * wheel.offset_mm()
  (half_tire, half_rim) = (tire.millimeters() * 500, wheel.inches() * 12_700)
  [middle - half_tire, middle + half_tire, middle - half_rim, middle + half_rim]
}

fn extremes(tire: DrawnTire, wheel: DrawnWheel, spacer: DrawnSpacer? = none) -> (Int, Int) {
  sorted = edges(tire, wheel, spacer).sorted()
  (sorted[0], sorted[3])
}

pub fn Job.fits(self, tire: DrawnTire, wheel: DrawnWheel, spacer: DrawnSpacer? = none) -> Bool {
  [inner, outer, height, change, rim, least, greatest] = @car.limits()
  (tire_width, rim_width) = (tire.millimeters() * 1000, wheel.inches() * 25_400)
  tire.rim == wheel.rim
    and (prefixes[tire.prefix] is not "ST" | "T" or tire.prefix == @tire.prefix)
    and tire.load >= (@load else @tire.load)
    and tire.speed >= (@speed else @tire.speed)
    and edges(tire, wheel, spacer).all(edge => -inner * 1000 <= edge <= outer * 1000)
    and tire.height() <= height * 1000
    and (tire.height() - @tire.height()).abs() * 100 <= @tire.height() * change
    and 38 + tire.rim >= rim * 2
    and tire_width * least <= rim_width * 100 <= tire_width * greatest
}

fn Job.moves(self, tire: DrawnTire, wheel: DrawnWheel, spacer: DrawnSpacer? = none) -> List<Int> {
  List.filled_by(4, at => edges(tire, wheel, spacer)[at] - edges(@tire, @wheel())[at])
}

// The last column of compare's rows for the four edges.
pub fn Job.printed_moves(self, tire: DrawnTire, wheel: DrawnWheel) -> List<Text> {
  @moves(tire, wheel).map(move => sideways(move))
}

fn Job.furthest(self, tire: DrawnTire, wheel: DrawnWheel, spacer: DrawnSpacer? = none) -> Int {
  @moves(tire, wheel, spacer).map(move => move.abs()).max() else panic("there are four")
}

fn Job.falls_short(self) -> Bool {
  @tire.load < (@load else @tire.load) or @tire.speed < (@speed else @tire.speed)
}

// A pair that fits only one way goes on that way. Otherwise the closer offset wins, or bare on a
// tie.
fn Job.spacer_under(
  self,
  tire: DrawnTire,
  wheel: DrawnWheel,
  offered: DrawnSpacer?,
) -> DrawnSpacer? {
  extra = 1000 * (wheel.offset_mm() - @wheel().offset_mm())
  is_closer = (extra - thickness(offered)).abs() < extra.abs()
  match (@fits(tire, wheel), @fits(tire, wheel, offered)) {
    (false, true) => offered
    (true, true) if is_closer => offered
    else => none
  }
}

// The cells of suggest's row for every alternative, best first.
pub fn Job.listing(self, offered: DrawnSpacer?) -> List<List<Text>> {
  var ranked = List<((Int, Int, Int), Int, Int)>()
  for tire_at, tire in @tires {
    for wheel_at, wheel in @wheels {
      spacer = @spacer_under(tire, wheel, offered)
      if not @fits(tire, wheel, spacer) or (@rim is some(rim) and rim != wheel.rim) { continue }
      furthest = @furthest(tire, wheel, spacer)
      rank = ((@tire.rim - tire.rim).sign(), (tire.height() - @tire.height()).abs(), furthest)
      if rank != (0, 0, 0) or spacer is not none or @falls_short() {
        ranked.push((rank, tire_at, wheel_at))
      }
    }
  }

  ranked.sort()
  List.filled_by(ranked.size, at => @row(at + 1, ranked[at].1, ranked[at].2, offered))
}

fn Job.row(
  self,
  place: Int,
  tire_at: Int,
  wheel_at: Int,
  offered: DrawnSpacer? = none,
) -> List<Text> {
  (tire, wheel) = (@tires[tire_at], @wheels[wheel_at])
  spacer = @spacer_under(tire, wheel, offered)
  (before, after) = (extremes(@tire, @wheel()), extremes(tire, wheel, spacer))
  [
    "{place}",
    tire.marking(),
    if spacer is some(used) {
      "{wheel.code()} + {used.millimeters()} mm spacer"
    } else {
      wheel.code()
    },
    signed(tire.height() - @tire.height()),
    sideways(after.0 - before.0),
    sideways(after.1 - before.1),
    "t{tire_at} on w{wheel_at}",
  ]
}

// A command line for sets. The catalog, --speed, --rim and --top are the front job's.
pub data SetsJob { front: Job, rear: Job, rake: Pick? }

// In micrometers. Several pairs of the drawn sizes change the rake by just the second.
const rakes = [0, 2450, 20_000]

// Few drawn jobs have any sets. This one has roomy openings, and a wheel of each diameter.
pub fn SetsJob.roomy(self) -> SetsJob {
  car = DrawnCar { inner: 2, outer: 2, height: 0, change: 0, rim: 0, shares: 0 }
  wheels = List.filled_by(3, rim => DrawnWheel { width: 0, rim, offset: 0 })
  tires = @front.tires.first_items(3) + @rear.tires.first_items(3) + [@front.tire, @rear.tire]
  SetsJob {
    ..self,
    front: Job { ..@front, car, tires, wheels: @front.wheels.first_items(5) + wheels },
    rear: Job { ..@rear, car },
  }
}

// This one has each axle's current tire on every offset, in openings that only take some of them.
pub fn SetsJob.stocked_with_each_offset(self) -> SetsJob {
  (front, rear) = (@front.stocked_with_each_offset(), @rear.stocked_with_each_offset())
  (tires, wheels) = (front.tires + rear.tires, front.wheels + rear.wheels)
  SetsJob { ..self, front: Job { ..front, tires, wheels }, rear }
}

// The front axle is the car a, and the rear is b.
pub fn SetsJob.studio(self) -> Studio {
  Studio { ..@front.studio(), cars: [@rear.car_row("b"), @front.car_row("a")] }
}

pub fn SetsJob.options(self) -> Text {
  var options = @front.listing_options()
  if @front.load is some(load) { options.add(" --front-load {loads[load]}") }
  if @rear.load is some(load) { options.add(" --rear-load {loads[load]}") }
  if @front.speed is some(speed) { options.add(" --speed {speeds[speed]}") }
  if @rake is some(rake) { options.add(" --rake {F64(rakes[rake]) / 1000.0}") }
  options
}

// The current pair meets both the required ratings and the limits.
fn Job.is_fine_now(self) -> Bool { @fits(@tire, @wheel()) }

fn DrawnTire.size(self) -> (Int, Int, Int) { (@millimeters(), @height(), @rim) }

// The positions of the tire and wheel that show each size, and their total change.
fn Job.shown_pairs(self) -> List<(Int, Int, Int)> {
  var shown = List<(Int, Int, Int)>()
  for tire_at, tire in @tires {
    if shown.any(pair => @tires[pair.0].size() == tire.size()) { continue }
    fitting = List.filled_by(@wheels.size, at => at).filter(at => @fits(tire, @wheels[at]))
    (furthest, wheel_at) = fitting.map(at => (@furthest(tire, @wheels[at]), at)).min() else continue
    shown.push((tire_at, wheel_at, (tire.height() - @tire.height()).abs() + furthest))
  }

  shown
}

// The cells that aren't blank in the two rows of every set, best first.
pub fn SetsJob.listing(self) -> List<List<Text>> {
  front = @front
  rear = Job { ..@rear, tires: front.tires, wheels: front.wheels, speed: front.speed }
  limit = if @rake is some(rake) { rakes[rake] } else { 3000 }
  var ranked = List<((Int, Int, Int, Int), Int, Int, Int)>()
  for (front_at, front_wheel, front_change) in front.shown_pairs() {
    for (rear_at, rear_wheel, rear_change) in rear.shown_pairs() {
      (ahead, behind) = (front.tires[front_at], rear.tires[rear_at])
      rake = (behind.height() - ahead.height()) / 2 - (rear.tire.height() - front.tire.height()) / 2
      is_current = ahead.size() == front.tire.size() and behind.size() == rear.tire.size()
      if stagger(ahead, behind) != stagger(front.tire, rear.tire) or rake.abs() > limit { continue }
      if is_current and front.is_fine_now() and rear.is_fine_now() { continue }
      if front.rim is some(rim) and rim != ahead.rim { continue }
      rank = ((front.tire.rim - ahead.rim).sign(), front_change + rear_change, front_at, rear_at)
      ranked.push((rank, front_wheel, rear_wheel, rake))
    }
  }

  var rows = List<List<Text>>()
  for at, (rank, front_wheel, rear_wheel, rake) in ranked.sorted() {
    var upper = front.row(at + 1, rank.2, front_wheel), lower = rear.row(at + 1, rank.3, rear_wheel)
    upper.insert(6, signed(rake))
    upper.insert(1, "front")
    lower[0] = "rear"
    rows.append([upper, lower])
  }

  rows
}

// The step between the rims, and which tire is wider.
fn stagger(front: DrawnTire, rear: DrawnTire) -> (Int, Int) {
  (rear.rim - front.rim, (rear.millimeters() - front.millimeters()).sign())
}

fn signed(change: Int) -> Text {
  if change == 0 { "0" } else { "{if change > 0 { "+" } else { "-" }}{tenths(change)}" }
}

fn sideways(outward: Int) -> Text {
  if outward == 0 { return "0" }
  "{tenths(outward)} {if outward > 0 { "outward" } else { "inward" }}"
}

fn tenths(micrometers: Int) -> Text {
  rounded = (micrometers.abs() + 50) / 100
  "{rounded / 10}.{rounded % 10}"
}
