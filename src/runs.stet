// Begins and ends the sensors' runs of misses, and saves what it can of their blocks.

import ./assignment { Assignment }
import ./history { History }
import ./inbox { Inbox, is_decoded, keeps_what_passed }
import ./neighborhood
import ./plan { Plan }
import ./run { Run }
import ./wire { Round, SensorId }

// The runs that aren't over.
pub type Runs {
  pub readonly by_sensor: List<Frozen<Run>?>,

  // The sensors that have one, each after those of its neighbors that do. A run's neighbors had
  // none just before it, so none of them has an older run, and the newest runs go first.
  pub readonly order: List<SensorId> = [],
}
  claim every sensor in @order { sensor < @by_sensor.size }
  claim every sensor: SensorId {
    if @by_sensor.get(sensor) is some(some(_)) { @order.has(sensor) }
  }
  claim every sensor, open in @by_sensor {
    if open is some(run) { run.is_for(sensor, @by_sensor.size) }
  }

pub fn Runs.new(sensors: Size) -> Runs { Runs { by_sensor: List.filled(sensors, none) } }

// Ends the runs of the sensors that are decoded, and begins one for each other that has none, so it
// has to come before any block is saved. The plan and the histories are those that the round was
// decoded by.
pub fn Runs.record(edit self, round: Round, inboxes: [Inbox], plan: Plan, histories: [History]) {
  proved require @by_sensor.size == inboxes.size == plan.assignments.size == histories.size
  claim never panics
  claim @are_those_of(inboxes)

  // A run keeps the layers that were assigned in its first round.
  claim every planned in plan.assignments { @follows(planned, old self, inboxes) }

  @order.retain(sensor => not is_decoded(inboxes, sensor))
  var begun = 0
  for at, planned in plan.assignments {
    invariant @by_sensor.size == inboxes.size
    invariant every sensor in @order { sensor < @by_sensor.size }
    invariant every sensor: SensorId {
      if @by_sensor.get(sensor) is some(some(_)) and not is_decoded(inboxes, sensor) {
        @order.has(sensor)
      }
    }

    invariant every sensor, open in @by_sensor {
      if open is some(run) { run.is_for(sensor, @by_sensor.size) }
    }

    invariant every j in 0..at { @follows(plan.assignments[j], old self, inboxes) }
    invariant every j in at..plan.assignments.size {
      identical(
        @by_sensor[plan.assignments[j].sensor],
        (old @by_sensor)[plan.assignments[j].sensor],
      )
    }

    sensor = planned.sensor
    if is_decoded(inboxes, sensor) {
      @by_sensor[sensor] = none
    } else if @by_sensor[sensor] is none {
      @by_sensor[sensor] = Frozen.of(Run.new(round, planned, plan.sources[at], histories))
      @order.insert(begun, sensor)
      begun += 1
    }
  }

  prove every sensor, own in inboxes { (@by_sensor[sensor] is none) == (own.released is not none) }
}

// A sensor in a run has no neighbors in the plan, but may never hear that it's to send whole
// readings. So as a round ends, its block is guessed from its run's neighbors, and the run learns
// from it if it passes.
pub fn Runs.save_blocks(edit self, edit inboxes: [Inbox]) {
  proved require @by_sensor.size == inboxes.size
  proved require every own in inboxes { own.remainders.size == inboxes[0].remainders.size >= 1 }
  claim never panics
  claim keeps_what_passed(old inboxes, inboxes)
  claim @by_sensor.size == inboxes.size
    and every sensor, open in @by_sensor { open?.layers == (old @by_sensor)[sensor]?.layers }

  for sensor in @order {
    run = @by_sensor[sensor] else continue

    // In its first round, the plan has made these guesses already. The guess learns nothing from
    // the backlog, which mustn't change what's on time.
    if inboxes[sensor].awaits_a_guess() and inboxes[sensor].round != run.first_round() {
      neighborhood.check(run, edit inboxes, earlier: [])
    }
  }

  for sensor, own in inboxes {
    if own.released is not none and @by_sensor[sensor] is some(run) {
      @by_sensor[sensor] = Frozen.of(run.with_lesson(inboxes))
    }
  }
}

// Whether each sensor that isn't decoded has a run.
pub spec fn Runs.cover(self, inboxes: [Inbox]) -> Bool {
  @by_sensor.size == inboxes.size
    and every sensor, own in inboxes { own.released is not none or @by_sensor[sensor] is not none }
}

// Whether just the sensors that aren't decoded have a run.
pub spec fn Runs.are_those_of(self, inboxes: [Inbox]) -> Bool {
  @by_sensor.size == inboxes.size
    and every sensor, own in inboxes { (@by_sensor[sensor] is none) == (own.released is not none) }
}

// Whether a sensor has no run if it's decoded, and otherwise the one that it had, or else a new
// one with its assignment's layers.
pub spec fn Runs.follows(self, planned: Assignment, before: Runs, inboxes: [Inbox]) -> Bool {
  sensor = planned.sensor
  if sensor >= min(min(@by_sensor.size, before.by_sensor.size), inboxes.size) { return false }
  run = @by_sensor[sensor] else return inboxes[sensor].released is not none
  inboxes[sensor].released is none
    and run.layers
      == if before.by_sensor[sensor] is some(open) { open.layers } else { planned.layers }
}
