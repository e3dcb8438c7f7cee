// Slepian-Wolf coding for sensors that read nearly the same thing but can't hear one another.

pub module

import ./src/layers
import ./src/sender
import ./src/wire

pub type Sender = sender.Sender

pub type SensorId = wire.SensorId
pub type Round = wire.Round
pub type LayerCount = layers.LayerCount
pub type Refusal = wire.Refusal
