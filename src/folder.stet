// The week's folder, which several desks may share. It has the network file and the plan.
import io
import json
import ./booking { Booking }
import ./network { Network }
import ./plan { Plan }

// A file can be read, but what's in it can't be used. The desk never writes over such a file.
pub data Damaged { file: Text, reason: Text }

// `plan_bytes` is what the plan's file held when it was last read.
pub type Folder { path: Path, plan_bytes: List<u8>? = none }

pub fn Folder.new(path: Path) -> Folder { Folder { path } }

pub fn Folder.read_network(self) -> Network {
  text = io.read_text("{@path}/network.txt")
  network.parse(text) catch e { fail Damaged { file: "network.txt", reason: e.reason } }
}

// Brings `plan` up to date with what any desk has confirmed since the last call.
pub fn Folder.refresh(edit self, edit plan: Plan) {
  saved = read_if_present("{@path}/plan.json")
  if saved == @plan_bytes { return }

  plan = decode_plan(saved)
  @plan_bytes = saved
}

// The plan is read again under a lock, so this rejects a booking that another desk has got ahead
// of.
pub fn Folder.add_to_plan(self, confirmed: Booking) {
  io.update("{@path}/plan.json", saved => {
    var plan = decode_plan(saved)
    plan.add(confirmed)
    "{json.pretty(json.encode(plan))}\n".into_bytes()
  })
}

fn decode_plan(saved: [u8]?) -> Plan {
  contents = saved else return Plan.new()
  json.decode_saved<Plan>(contents) catch e { fail Damaged { file: "plan.json", reason: "{e}" } }
}

fn read_if_present(path: Path) -> List<u8>? {
  io.read(path) catch io.Error { reason: :missing, .. } { none }
}
