// A simulated bottling plant that raises alarms without end. It misbehaves in four ways:
// - Chronic faults. The nth commonest occurs about 1/n as often as the commonest.
// - Wear. One part at a time fails more and more often, until it's replaced. It starts out
//   untracked, so its count has an error.
// - Chatter. A sensor raises the same alarm some hundreds of times, and then goes quiet.
// - Floods. A line trips, and raises thousands of different alarms, which push out small counters.
import plantfaults { Fault }
import random

const lines = 20
const sensors_per_machine = 500

const machines: List<Text> = [
  "depalletizer", "rinser", "mixer", "filler", "capper",
  "pasteurizer", "labeler", "inspector", "packer", "palletizer",
]

const symptoms: List<Text> = [
  "jam", "overheating", "low pressure", "high pressure", "leak",
  "vibration", "misalignment", "overcurrent", "timeout", "no signal",
]

const kinds_per_machine = sensors_per_machine * symptoms.size
const kinds_per_line = machines.size * kinds_per_machine

// The faults' codes run from 0 up to this, which is a million.
pub const kinds_of_fault = lines * kinds_per_line

// How many alarms the plant raises before a worn part is replaced, and another starts to wear.
const service_interval = 6_000_000

// The worn part's share of the alarms just before it's replaced.
const worst_wear = 0.15

type Upset = chatter(fault: Int) | flood(line: Int)

pub type Plant { rng: random.Rng, worn_fault: Int, wear: Int, upset: Upset, upset_left: Int }

// The same seed gives the same alarms.
pub fn Plant.new(seed: Int) -> Plant {
  var rng = random.new(seed)
  worn_fault = rng.below(kinds_of_fault)
  Plant { rng, worn_fault, wear: 0, upset: :flood(0), upset_left: 0 }
}

pub fn Plant.next_alarm(edit self) -> Fault {
  @wear += 1
  if @wear == service_interval { (@worn_fault, @wear) = (@rng.below(kinds_of_fault), 0) }
  if @upset_left == 0 and @rng.below(20_000) == 0 { @start_upset() }

  if @upset_left > 0 and @rng.chance(0.8) { return Fault(@upset_fault()) }
  if @rng.chance(worst_wear * F64(@wear) / F64(service_interval)) { return Fault(@worn_fault) }
  Fault(@chronic_fault())
}

fn Plant.start_upset(edit self) {
  if @rng.chance(0.1) {
    @upset = :flood(@rng.below(lines))
    @upset_left = @rng.between(5_000, 30_000)
  } else {
    @upset = :chatter(@rng.below(kinds_of_fault))
    @upset_left = @rng.between(100, 900)
  }
}

fn Plant.upset_fault(edit self) -> Int {
  @upset_left -= 1
  match @upset {
    :chatter(fault) => fault
    :flood(line) => line * kinds_per_line + @rng.below(kinds_per_line)
  }
}

// A prime, so multiplying by it shuffles the codes and scatters the chronic faults over the plant.
const scatter = 387_433

const log_of_kinds = F64(kinds_of_fault + 1).ln()

fn Plant.chronic_fault(edit self) -> Int {
  rank = (@rng.float() * log_of_kinds).exp().to_int() else panic("it's at most about a million")
  rank * scatter % kinds_of_fault
}

// Returns a name such as "line 3 filler, sensor 120: leak".
pub fn fault_name(fault: Fault) -> Text {
  require fault < kinds_of_fault

  code = Int(fault)
  line = code / kinds_per_line + 1
  machine = machines[code % kinds_per_line / kinds_per_machine]
  sensor = code % kinds_per_machine / symptoms.size + 1
  "line {line} {machine}, sensor {sensor}: {symptoms[code % symptoms.size]}"
}
