// Sends a tide gauge's readings over a link that never says whether a message arrived.

pub module

import ./src/message
import ./src/outbox
import ./src/reading
import ./src/receiver
import ./src/ring
import ./src/settings

pub type Capacity = ring.Capacity

pub type Time = reading.Time
pub type Seconds = reading.Seconds
pub type Level = reading.Level
pub type Reading = reading.Reading

pub type Settings = settings.Settings
pub type Repeats = settings.Repeats
pub type ExtraRepeats = settings.ExtraRepeats
pub type LevelChange = settings.LevelChange
pub type Margin = settings.Margin
pub type Outbox = outbox.Outbox
pub type Entry = ring.Entry
pub type RingTooShort = outbox.RingTooShort
pub type BadTime = outbox.BadTime
pub type SlotTooSmall = outbox.SlotTooSmall

pub type Store = outbox.Store
pub type Restored = outbox.Restored
pub type StoreTooSmall = outbox.StoreTooSmall
pub type NoSoundImage = outbox.NoSoundImage
pub type IntervalChanged = outbox.IntervalChanged

pub type Receiver = receiver.Receiver
pub type Span = receiver.Span
pub type Sample = receiver.Sample
pub type Dispute = receiver.Dispute
pub type WrongInterval = receiver.WrongInterval

pub type Message = message.Message
pub type Damaged = message.Damaged

// The smallest slot, in bytes, that holds any one reading.
pub const min_slot_size = message.min_slot_size

// Returns how many bytes it takes to save an outbox of this capacity, however full it is.
pub fn store_size(capacity: Capacity) -> Int { outbox.store_size(capacity) }

// Reads one message, with no need for any other, or for the gauge's settings.
pub fn decode(received: [u8]) -> Message fails Damaged { message.decode(received) }
