// The bytes that a caller sends along a path.
import ./transit { Journey, Trip, carry }

// A packet that's been carried ahead of time remembers its trip, so the code that counts it and
// sends it on needn't know whether it was.
pub type Packet { pub readonly bytes: List<u8>, carried: Box<Carried>? = none }
  claim if @carried is some(known) { known.trip == carry(known.journey, @bytes) }
  claim if @carried is some(known) and known.trip.fate is :delivered(delivery) {
    delivery.bytes == @bytes
  }

data Carried { journey: Journey, trip: Trip }

pub fn Packet.new(bytes: [u8]) -> Packet {
  claim result.bytes == bytes

  Packet { bytes }
}

pub fn Packet.carried_ahead(self, journey: Journey) -> Packet {
  claim result.bytes == @bytes

  trip = carry(journey, @bytes)
  Packet { bytes: @bytes, carried: Box.of(Carried { journey, trip }) }
}

pub fn Packet.trip(self, journey: Journey) -> Trip {
  // Carrying it ahead can save the work, and can't change the trip.
  claim result == carry(journey, @bytes)
  claim if result.fate is :delivered(delivery) { delivery.bytes == @bytes }

  if @carried is some(known) and known.journey == journey { return known.trip }
  carry(journey, @bytes)
}
