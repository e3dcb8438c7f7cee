// Slepian-Wolf coding for sensors that read nearly the same thing but can't hear one another.
//
// Each sensor has a Sender, which turns a block of readings into their lowest bits and a checksum.
// One Receiver rebuilds the rest from the sensor's neighbors, and asks for more bits if it has to.
// Both only take and return bytes, so the radio and the clock are the caller's. src/wire.stet
// describes those bytes.

pub module

import ./src/assignment
import ./src/layers
import ./src/messages
import ./src/past_round
import ./src/plan
import ./src/receiver
import ./src/sender
import ./src/twins
import ./src/wire

pub type Sender = sender.Sender

pub type Receiver = receiver.Receiver
pub type Options = receiver.Options
pub type Message = messages.Message
pub type Outcome = receiver.Outcome
pub type LateBlock = past_round.LateBlock
pub type LostBlock = past_round.LostBlock
pub type Assignment = assignment.Assignment

pub type SensorId = wire.SensorId
pub type Round = wire.Round
pub type BacklogLength = wire.BacklogLength
pub type BlockSize = plan.BlockSize
pub type LayerCount = layers.LayerCount
pub type Refusal = wire.Refusal
pub type TwinRefusal = twins.TwinRefusal
